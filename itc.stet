// Interval tree clocks, which track causality among copies that come and go.
//
// Each copy keeps a Stamp. Make the first with `Stamp.seed()` and the rest with `fork`, call
// `event` whenever a copy changes, and `join` a stamp into another when its copy goes away.

pub module

must only panic explicitly

part parts/versions, parts/errors, parts/roll_calls, parts/bytes, parts/text, parts/terms
part proofs/itc

import ./counts { Counts }
import ./encoding
import ./events
import ./limits { levels_allowed }
import ./notation { kind_of_text }
import ./points
import ./shares { Share }
import ./streams

// A point of the interval. Only claims use it.
pub type Point = points.Point

pub type DecodeError = encoding.DecodeError
pub type ParseError = notation.ParseError
pub type ParseProblem = notation.ParseProblem

// The deepest that a stamp, a version or a report can be, which is 10,000 levels. A higher
// `depth_limit` counts as this.
pub const max_levels = limits.max_levels

// The `depth_limit` of `fork`, `fork_many`, `decode` and `parse` is 1,000, unless another is
// passed. Only a native Stet program should pass a higher one.
pub const default_depth_limit = limits.default_depth_limit

// What a stamp or a report owns. Like a Version, it's a tree in its simplest form and within the
// highest limit. So any Ownership and any Version make a valid pair, and the code for bytes and
// text handles that pair for both types.
type Ownership { share: Share }
  claim @share.is_simplest()
  claim @share.depth() <= max_levels

Ownership is Equal

// The part of the interval that one copy owns, and the events that it has seen. It's unique because
// a duplicate would own the same part, and the two would give different events the same version.
pub unique type Stamp { ownership: Ownership, pub readonly version: Version }
  // Only a stamp's own events change the counts in the part that it already owns.
  claim every pub method except [event] {
    every point: Point {
      if (old self).owns(point) { @version.at(point) == (old @version).at(point) }
    }
  }

// The first stamp, which owns the whole interval. Make just one for each thing that's copied, since
// comparing stamps from different seeds means nothing.
pub fn Stamp.seed() -> Stamp {
  claim every point: Point { result.owns(point) and result.version.at(point) == 0 }

  Stamp { ownership: Ownership { share: :whole }, version: Version.empty() }
}

// Returns a stamp for a new copy, which has the same history and takes some of this one's
// ownership. It fails if that would make them deeper than `depth_limit`.
pub fn Stamp.fork(edit self, depth_limit: Size = default_depth_limit) -> Stamp fails ForkLimit {
  claim fails == (old self).is_too_small_to_fork(depth_limit)
  claim if fails { identical(self, old self) }
  claim if succeeds { @version == old @version and result.version == @version }
  claim if succeeds {
    every point: Point {
      (old self).owns(point) == (@owns(point) or result.owns(point))
    }
  }

  claim if succeeds { not @overlaps(result) }
  claim if succeeds {
    @owns_any() == (old self).owns_any() and result.owns_any() == @owns_any()
  }

  claim if succeeds {
    max(@share_depth(), result.share_depth()) <= (old self).share_depth() + 1
  }

  claim if succeeds {
    max(@depth(), result.depth()) <= max((old self).depth(), depth_limit)
  }

  (kept, given) = @ownership.share.divided(levels_allowed(depth_limit)) else fail ForkLimit {}
  @ownership = Ownership { share: kept }
  Stamp { ownership: Ownership { share: given }, version: @version }
}

// Returns stamps for `count` new copies. Forking one stamp that many times would make the last of
// them `count` levels deeper, so this forks every stamp in each round, for about log2(count)
// levels. It fails only if one of those forks would, and then makes none.
pub fn Stamp.fork_many(
  edit self,
  count: Size,
  depth_limit: Size = default_depth_limit,
) -> List<Stamp> fails ForkLimit {
  spec deepest = (old self).share_depth() + rounds_for(count)
  spec allowed = max((old self).depth(), depth_limit)
  spec fits = (old self).has_room_for(count, depth_limit)

  claim succeeds == fits
  claim if deepest <= min(depth_limit, max_levels) { succeeds }
  claim if fails { identical(self, old self) }
  claim @version == old @version and @owns_any() == (old self).owns_any()
  claim if succeeds {
    result.size == count and (old self).is_divided_among(self, result)
  }

  claim if succeeds {
    every stamp in result {
      stamp.version == @version and stamp.owns_any() == @owns_any()
    }
  }

  claim if succeeds {
    @share_depth() <= deepest and every stamp in result { stamp.share_depth() <= deepest }
  }

  claim if succeeds {
    @depth() <= allowed and every stamp in result { stamp.depth() <= allowed }
  }

  // A later round may be refused, so this stamp isn't changed until they're all done.
  var kept = Stamp { ownership: copy @ownership, version: copy @version }, forks = List<Stamp>()
  spec var rounds = 0
  while forks.size < count {
    invariant @is_divided_among(kept, forks)
    invariant 0 <= rounds <= rounds_for(count) and forks.size == min((1 << rounds) - 1, count)
    invariant kept.share_depth() <= @share_depth() + rounds
    invariant fits == rest_fit(kept, forks, count, depth_limit, rounds, 0, 0)

    earlier = forks.size
    proof a_round_halves_the_forks(count, rounds)
    forks.push(kept.fork(depth_limit))
    for i in 0..min(earlier, count - forks.size) {
      invariant @is_divided_among(kept, forks)
      invariant every j, stamp in forks {
        stamp.share_depth() <= @share_depth() + rounds + if i <= j < earlier { 0 } else { 1 }
      }

      invariant fits == rest_fit(kept, forks, count, depth_limit, rounds + 1, i, earlier)

      proof a_round_halves_the_forks(count - 1 - i, rounds)
      stamp = forks[i].fork(depth_limit)
      forks.push(stamp)
    }

    spec rounds += 1
  }

  @ownership = kept.ownership
  forks
}

// Records an event. The stamp's version then comes after all that it had seen.
pub fn Stamp.event(edit self) fails EventError {
  claim every point: Point { @owns(point) == (old self).owns(point) }
  claim if succeeds { (old self).could_record(@version) } else { @version == old @version }
  claim @depth() <= (old self).depth()
  claim (fails :owns_nothing) == not @owns_any()
  claim fails == every point: Point {
    if @owns(point) { (old @version).at(point) == Int.max_value() }
  }

  // No other event could have left a smaller tree.
  claim every other: Version {
    if (old self).could_record(other) { @version.leaves() <= other.leaves() }
  }

  if not @owns_any() { fail :owns_nothing }
  raised = events.recorded(@ownership.share, @version.counts) else fail EventError.count_limit
  @version = Version { counts: raised }
}

// Takes in the other stamp's history and all of its ownership. The other keeps its history, but
// can record no more events. It fails if they overlap, or else if either would refuse to observe
// the other's version.
pub fn Stamp.join(edit self, edit other: Stamp) fails Overlap | ImpossibleHistory {
  spec is_overlap = (old self).overlaps(old other)
  spec is_impossible =
    (old self).rules_out(old other.version) or (old other).rules_out(old @version)

  claim (fails Overlap) == is_overlap
  claim (fails ImpossibleHistory) == (is_impossible and not is_overlap)
  claim if fails { identical(self, old self) and identical(other, old other) }
  claim if succeeds { @version == (old @version).merged(other.version) }
  claim other.version == old other.version
  claim max(@depth(), other.depth()) <= max((old self).depth(), (old other).depth())
  claim if succeeds {
    every point: Point {
      @owns(point) == ((old self).owns(point) or (old other).owns(point)) and not other.owns(point)
    }
  }

  // The counts don't change in the part that's handed over.
  claim every point: Point {
    if succeeds and (old other).owns(point) { @version.at(point) == other.version.at(point) }
  }

  both = @ownership.share.united(other.ownership.share) else fail Overlap {}
  if @refuses(other.version) or other.refuses(@version) { fail ImpossibleHistory {} }
  @ownership = Ownership { share: both }
  other.ownership = Ownership { share: :nothing }
  @version = @version.merged(other.version)
}

// Takes in the history of a copy that carries on, as when a message arrives from it. It fails if
// the version is ahead of the stamp anywhere in the part that the stamp owns.
pub fn Stamp.observe(edit self, version: Version) fails ImpossibleHistory {
  claim fails == (old self).rules_out(version)
  claim if fails { identical(self, old self) }
  claim every point: Point { @owns(point) == (old self).owns(point) }
  claim if succeeds { @version == (old @version).merged(version) }
  claim @depth() <= max((old self).depth(), version.depth())

  if @refuses(version) { fail ImpossibleHistory {} }
  @version = @version.merged(version)
}

fn Stamp.refuses(self, version: Version) -> Bool {
  claim result == @rules_out(version)

  not version.counts.is_at_most_in(@version.counts, @ownership.share)
}

pub fn Stamp.compare(self, other: Stamp) -> Order { @version.compare(other.version) }

// Whether the stamp owns some of the interval, which it needs in order to record an event.
pub fn Stamp.owns_any(self) -> Bool {
  claim result == any point: Point { @owns(point) } by {
    prove result == @owns(@ownership.share.owned_point())
  }

  @ownership.share is not :nothing
}

// Whether the stamp owns the whole interval, as a seed does. A stamp that has forked does so again
// once every other part has been joined back into it, or reclaimed in a roll call.
pub fn Stamp.owns_all(self) -> Bool {
  claim result == every point: Point { @owns(point) } by {
    prove result == @owns(@ownership.share.unowned_point())
  }

  @ownership.share is :whole
}
