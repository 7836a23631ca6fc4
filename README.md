# itc

Interval tree clocks, which track causality among copies that come and go. SPEC.md has the brief.
