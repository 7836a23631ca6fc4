// Interval tree clocks, which track causality among copies that come and go.

pub module
