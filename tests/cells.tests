// The paper refuses nothing, and has no roll calls. To say what's refused and what's reclaimed,
// this model cuts the interval into equal cells, and looks at each cell's ownership and count.

import itc
import random
import ./helpers/equations { Id, Tree, join, lift, parts, simplest_id, sum }
import ./helpers/twins { Twin, random_twin, twin_levels }

const cells = 1 << twin_levels

fn owned_cells(id: Id, size: Size) -> List<Bool> {
  :pair(l, r) = id else return List.filled(size, id is :one)
  owned_cells(l, size / 2) + owned_cells(r, size / 2)
}

fn cell_counts(e: Tree, size: Size) -> List<Int> {
  :node(n, l, r) = e else return List.filled(size, parts(e).0)
  cell_counts(lift(l, n), size / 2) + cell_counts(lift(r, n), size / 2)
}

fn overlap(a: Twin, b: Twin) -> Bool {
  (ours, theirs) = (owned_cells(a.id, cells), owned_cells(b.id, cells))
  List.filled_by(cells, i => ours[i] and theirs[i]).has(true)
}

fn refuses(twin: Twin, other: Twin) -> Bool {
  owned = owned_cells(twin.id, cells)
  (ours, theirs) = (cell_counts(twin.tree, cells), cell_counts(other.tree, cells))
  List.filled_by(cells, i => owned[i] and theirs[i] > ours[i]).has(true)
}

test "any version is observed, unless it's ahead in a cell that the stamp owns" (seed: u64) {
  var rng = random.new(seed)
  for _ in 0..20 {
    var twin = random_twin(edit rng)
    sender = random_twin(edit rng)
    if refuses(twin, sender) {
      expect twin.stamp.observe(sender.stamp.version) fails itc.ImpossibleHistory {}
    } else {
      twin.stamp.observe(sender.stamp.version)
      twin.tree = join(twin.tree, sender.tree)
    }

    expect twin.is_in_step()
  }
}

test "any stamps are joined, unless they overlap or either refuses the other" (seed: u64) {
  var rng = random.new(seed)
  for _ in 0..20 {
    var a = random_twin(edit rng), b = random_twin(edit rng)
    if overlap(a, b) {
      expect a.stamp.join(edit b.stamp) fails itc.Overlap {}
    } else if refuses(a, b) or refuses(b, a) {
      expect a.stamp.join(edit b.stamp) fails itc.ImpossibleHistory {}
    } else {
      a.stamp.join(edit b.stamp)
      a.id = sum(a.id, b.id)
      a.tree = join(a.tree, b.tree)
      b.id = :zero
    }

    expect a.is_in_step() and b.is_in_step()
  }
}

// Most of these own a whole group of cells, so that reports often fit together, or repeat.
fn random_roll_call(edit rng: random.Rng) -> List<Twin> {
  groups = List.filled_by(cells, _ => rng.below(3))
  List.filled_by(1 + rng.below(5), _ => {
    stranger = random_twin(edit rng)
    group = rng.below(5)
    if group == 4 { return stranger }
    id = id_of_cells(groups.map(owner => owner == group))
    Twin.of(id, stranger.tree)
  })
}

fn id_of_cells(owned: [Bool]) -> Id {
  if owned is [is_owned] {
    return if is_owned { :one } else { :zero }
  }

  half = owned.size / 2
  simplest_id(:pair(id_of_cells(owned[..half]), id_of_cells(owned[half..])))
}

test "any stamp gains the cells that no report owns, unless it refuses the reports" (seed: u64) {
  var rng = random.new(seed)
  for _ in 0..20 {
    var twins = random_roll_call(edit rng)
    is_overlap = twins.any(a => twins.any(b => overlap(a, b) and a.id != b.id))
    var twin = twins.remove(0)
    reports = twins.map(other => other.stamp.report())
    if is_overlap {
      expect twin.stamp.reclaim(reports) fails itc.Overlap {}
    } else if twins.any(other => refuses(twin, other)) {
      expect twin.stamp.reclaim(reports) fails itc.ImpossibleHistory {}
    } else {
      before = owned_cells(twin.id, cells)
      reported = twins.map(other => owned_cells(other.id, cells))
      after = List.filled_by(cells, i => before[i] or not reported.any(owned => owned[i]))
      expect twin.stamp.reclaim(reports) == (after != before)
      twin.id = id_of_cells(after)
      for other in twins { twin.tree = join(twin.tree, other.tree) }
    }

    expect twin.is_in_step()
  }
}
