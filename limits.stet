// How deep a tree may be. Trees are walked by recursion, so without a limit a small message from
// outside could use up the stack.
//
// Forking is the only call that makes trees deeper than any that it was given. It takes the same
// `depth_limit` as `decode` and `parse`, so they can read back whatever a stamp writes or prints.

// This many levels fit easily on a native program's stack, but not on JavaScript's or Wasm's.
pub const max_levels = 10_000

// This many fit on those too, and on another language's thread of 512 KiB.
pub const default_depth_limit = 1_000

pub type Levels = Int where 0 <= it <= max_levels

// The limit that applies when a caller passes `depth_limit`.
pub fn levels_allowed(depth_limit: Size) -> Levels { min(depth_limit, max_levels) }
