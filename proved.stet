// The laws that involve several calls, in a part for each subject. What one call does is claimed on
// that call. Users can't import this file.

part laws/history, laws/bytes, laws/text, laws/report_order, laws/default_limit
part proofs/history

import ./itc { Point, Report, Stamp, Version, max_levels, order_of }
