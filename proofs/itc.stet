part of itc

// Whether each of `fork_many`'s stamps has room for the forks that are still to come from it, after
// that many rounds. Those in `forks[from..to]` are still waiting for their turn in the last round.
spec fn rest_fit(
  kept: Stamp,
  forks: [Stamp],
  count: Int,
  depth_limit: Size,
  rounds: Int,
  from: Int,
  to: Int,
) -> Bool {
  kept.has_room_for(forks_left(count, rounds), depth_limit) and every j, fork in forks {
    fork.has_room_for(forks_left(count - 1 - j, rounds - Int(from <= j < to)), depth_limit)
  }
}

// How many forks are still to come from a stamp, or from its forks, after that many rounds. `later`
// is how many stamps are made after it in all.
spec fn forks_left(later: Int, rounds: Int) -> Int {
  claim if later >= 0 and rounds >= 0 { result >= 0 and (result == 0) == (later < 1 << rounds) }

  if rounds <= 0 { later } else { forks_left(later / 2, rounds - 1) }
}

// A round leaves half of them to the stamp, and the rest to the fork that it makes.
proof fn a_round_halves_the_forks(later: Int, rounds: Int) {
  require later >= 0, rounds >= 0
  decreases rounds

  spec left = forks_left(later, rounds)
  claim forks_left(later, rounds + 1) == left / 2
  claim if left > 0 {
    forks_left(later - (1 << rounds), rounds + 1) == (left - 1) / 2
  }

  if rounds > 0 { a_round_halves_the_forks(later / 2, rounds - 1) }
}

proof fn reports_clash_by_their_trees(a: Report, b: Report) {
  about a.clashes_with(b)

  claim a.clashes_with(b)
    == (a.ownership != b.ownership and a.ownership.share.overlaps(b.ownership.share))

  if every point: Point { a.owns(point) == b.owns(point) } {
    shares.same_points_make_same_tree(a.ownership.share, b.ownership.share)
  }
}
