// Compares the package with the paper's equations, written as plainly as they can be. The counts
// here are relative to their parents', as they are there.

import itc { Report, Stamp, Version }
import random
import ./bits { packed }

type Id = zero | one | pair(Id, Id)
type Tree = leaf(Int) | node(Int, Tree, Tree)

fn split(id: Id) -> (Id, Id) {
  match id {
    :zero => (:zero, :zero)
    :one => (:pair(:one, :zero), :pair(:zero, :one))
    :pair(:zero, i) => (:pair(:zero, split(i).0), :pair(:zero, split(i).1))
    :pair(i, :zero) => (:pair(split(i).0, :zero), :pair(split(i).1, :zero))
    :pair(l, r) => (:pair(l, :zero), :pair(:zero, r))
  }
}

fn sum(a: Id, b: Id) -> Id {
  if a is :zero { return b }
  if b is :zero { return a }
  (:pair(l1, r1), :pair(l2, r2)) = (a, b) else panic("the ids overlap")
  (l, r) = (sum(l1, l2), sum(r1, r2))
  if l is :one and r is :one { :one } else { :pair(l, r) }
}

fn parts(e: Tree) -> (Int, Tree, Tree) {
  match e {
    :leaf(n) => (n, :leaf(0), :leaf(0))
    :node(n, l, r) => (n, l, r)
  }
}

fn lift(e: Tree, m: Int) -> Tree {
  match e {
    :leaf(n) => :leaf(n + m)
    :node(n, l, r) => :node(n + m, l, r)
  }
}

fn least(e: Tree) -> Int {
  if e is :node(n, l, r) { n + min(least(l), least(r)) } else { parts(e).0 }
}

fn most(e: Tree) -> Int {
  if e is :node(n, l, r) { n + max(most(l), most(r)) } else { parts(e).0 }
}

fn norm(n: Int, l: Tree, r: Tree) -> Tree {
  if l is :leaf(m) and l == r { return :leaf(n + m) }
  m = min(least(l), least(r))
  :node(n + m, lift(l, -m), lift(r, -m))
}

fn join(a: Tree, b: Tree) -> Tree {
  if a is :leaf(n) and b is :leaf(m) { return :leaf(max(n, m)) }
  (n1, l1, r1) = parts(a)
  (n2, l2, r2) = parts(b)
  if n1 > n2 { return join(b, a) }
  norm(n1, join(l1, lift(l2, n2 - n1)), join(r1, lift(r2, n2 - n1)))
}

fn fill(id: Id, e: Tree) -> Tree {
  :node(n, l, r) = e else return e
  match id {
    :zero => e
    :one => :leaf(most(e))
    :pair(:one, i) => norm(n, :leaf(max(most(l), least(fill(i, r)))), fill(i, r))
    :pair(i, :one) => norm(n, fill(i, l), :leaf(max(most(r), least(fill(i, l)))))
    :pair(il, ir) => norm(n, fill(il, l), fill(ir, r))
  }
}

// The paper's "large constant", which is more than any depth here.
const expansion_cost = 1_000_000

fn grow(id: Id, e: Tree) -> (Tree, Int) {
  (n, l, r) = parts(e)
  :pair(il, ir) = id else return (:leaf(n + 1), 0)
  cost = if e is :leaf(_) { expansion_cost + 1 } else { 1 }
  goes_left = ir is :zero or (il is not :zero and grow(il, l).1 < grow(ir, r).1)
  (half, below) = if goes_left { grow(il, l) } else { grow(ir, r) }
  (if goes_left { :node(n, half, r) } else { :node(n, l, half) }, cost + below)
}

fn event(id: Id, e: Tree) -> Tree {
  if fill(id, e) != e { fill(id, e) } else { grow(id, e).0 }
}

fn id_text(id: Id) -> Text {
  match id {
    :zero => "0"
    :one => "1"
    :pair(l, r) => "({id_text(l)}, {id_text(r)})"
  }
}

fn tree_text(e: Tree) -> Text {
  match e {
    :leaf(n) => "{n}"
    :node(n, l, r) => "({n}, {tree_text(l)}, {tree_text(r)})"
  }
}

fn stamp_text(id: Id, e: Tree) -> Text { "({id_text(id)}, {tree_text(e)})" }

fn id_bits(id: Id) -> Text {
  match id {
    :zero => "000"
    :one => "001"
    :pair(:zero, i) => "01{id_bits(i)}"
    :pair(i, :zero) => "10{id_bits(i)}"
    :pair(l, r) => "11{id_bits(l)}{id_bits(r)}"
  }
}

fn tree_bits(e: Tree) -> Text {
  match e {
    :leaf(n) => "1{number_bits(n, 2)}"
    :node(0, :leaf(0), r) => "000{tree_bits(r)}"
    :node(0, l, :leaf(0)) => "001{tree_bits(l)}"
    :node(0, l, r) => "010{tree_bits(l)}{tree_bits(r)}"
    :node(n, :leaf(0), r) => "01100{tree_bits(:leaf(n))}{tree_bits(r)}"
    :node(n, l, :leaf(0)) => "01101{tree_bits(:leaf(n))}{tree_bits(l)}"
    :node(n, l, r) => "0111{tree_bits(:leaf(n))}{tree_bits(l)}{tree_bits(r)}"
  }
}

fn number_bits(n: Int, b: Int) -> Text {
  if n < 1 << b { "0{n.to_radix(2, b)}" } else { "1{number_bits(n - (1 << b), b + 1)}" }
}

type Twin { stamp: Stamp, id: Id, tree: Tree }

fn Twin.of(id: Id, tree: Tree) -> Twin {
  Twin { stamp: Stamp.parse(stamp_text(id, tree)), id, tree }
}

test "every stamp is the one that the paper's equations give" (seed: u64) {
  var rng = random.new(seed)
  var twins: List<Twin> = [Twin { stamp: Stamp.seed(), id: :one, tree: :leaf(0) }]
  for _ in 0..150 {
    var twin = twins.swap_remove(rng.below(twins.size))
    choice = rng.below(10)
    if twins.is_empty() or (choice < 3 and twins.size < 10) {
      (kept, given) = split(twin.id)
      twin.id = kept
      twins.push(Twin { stamp: twin.stamp.fork(), id: given, tree: twin.tree })
    } else if choice < 5 {
      var leaving = twins.swap_remove(rng.below(twins.size))
      twin.stamp.join(edit leaving.stamp)
      twin.id = sum(twin.id, leaving.id)
      twin.tree = join(twin.tree, leaving.tree)
    } else if choice < 6 {
      sender = rng.below(twins.size)
      twin.stamp.observe(twins[sender].stamp.version)
      twin.tree = join(twin.tree, twins[sender].tree)
    } else {
      twin.stamp.event()
      twin.tree = event(twin.id, twin.tree)
    }

    expect "{twin.stamp}" == stamp_text(twin.id, twin.tree)
    expect twin.stamp.encode() == packed(id_bits(twin.id) + tree_bits(twin.tree))
    expect twin.stamp.version.encode() == packed(tree_bits(twin.tree))
    expect "{Stamp.decode(twin.stamp.encode())}" == "{twin.stamp}"
    expect Stamp.parse("{twin.stamp}").encode() == twin.stamp.encode()
    expect Version.parse("{twin.stamp.version}") == twin.stamp.version
    expect Report.parse("{twin.stamp.report()}") == twin.stamp.report()
    twins.push(twin)
  }
}

// These are seldom in their simplest form.
fn random_id(edit rng: random.Rng, levels: Int) -> Id {
  if levels == 0 or rng.below(4) == 0 {
    return if rng.below(2) == 0 { :zero } else { :one }
  }

  left = random_id(edit rng, levels - 1)
  :pair(left, random_id(edit rng, levels - 1))
}

// Most numbers are small, so that there are ties.
fn random_tree(edit rng: random.Rng, levels: Int) -> Tree {
  width = if rng.below(10) == 0 { rng.below(56) } else { 1 }
  n = rng.below(1 << width)
  if levels == 0 or rng.below(4) == 0 { return :leaf(n) }
  left = random_tree(edit rng, levels - 1)
  :node(n, left, random_tree(edit rng, levels - 1))
}

fn simplest_id(id: Id) -> Id {
  :pair(l, r) = id else return id
  match (simplest_id(l), simplest_id(r)) {
    (:zero, :zero) => :zero
    (:one, :one) => :one
    (left, right) => :pair(left, right)
  }
}

fn simplest_tree(e: Tree) -> Tree {
  if e is :node(n, l, r) { norm(n, simplest_tree(l), simplest_tree(r)) } else { e }
}

test "any stamp from another writer is simplified, and carries on as the paper says" (seed: u64) {
  var rng = random.new(seed)
  written_id = random_id(edit rng, 4)
  written_tree = random_tree(edit rng, 4)
  bytes = packed(id_bits(written_id) + tree_bits(written_tree))
  for size in 0..bytes.size { expect Stamp.decode(bytes[..size]) fails :truncated }
  expect Stamp.decode(bytes + [0]) fails :trailing_data

  id = simplest_id(written_id)
  var stamp = Stamp.decode(bytes), tree = simplest_tree(written_tree)
  for _ in 0..3 {
    expect "{stamp}" == stamp_text(id, tree)
    expect stamp.encode() == packed(id_bits(id) + tree_bits(tree))
    if id is :zero { return }
    stamp.event()
    tree = event(id, tree)
  }
}

// Puts any spacing, or none, on each side of every bracket and comma, and at the ends.
fn respaced(edit rng: random.Rng, text: Str) -> Text {
  var out = random_spacing(edit rng)
  for c in text.replace(" ", "").chars {
    is_mark = c is '(' | ',' | ')'
    if is_mark { out.add(random_spacing(edit rng)) }
    out.push_char(c)
    if is_mark { out.add(random_spacing(edit rng)) }
  }

  out + random_spacing(edit rng)
}

fn random_spacing(edit rng: random.Rng) -> Text {
  Text.from_chars(List.filled_by(rng.below(3), _ => " \t\r\n".char_list()[rng.below(4)]))
}

test "any typed text is read in its simplest form, however it's spaced" (seed: u64) {
  var rng = random.new(seed)
  id = random_id(edit rng, 4)
  tree = random_tree(edit rng, 4)
  typed = stamp_text(id, tree)
  version = tree_text(simplest_tree(tree))
  stamp = "({id_text(simplest_id(id))}, {version})"
  expect "{Version.parse(respaced(edit rng, tree_text(tree)))}" == version
  expect "{Stamp.parse(respaced(edit rng, typed))}" == stamp
  expect "{Report.parse(respaced(edit rng, "report {typed}"))}" == "report {stamp}"
}

// The paper refuses nothing. To say what's refused, these cut the interval into `size` equal cells,
// and give each cell's ownership or count.
fn owned_cells(id: Id, size: Size) -> List<Bool> {
  :pair(l, r) = id else return List.filled(size, id is :one)
  owned_cells(l, size / 2) + owned_cells(r, size / 2)
}

fn cell_counts(e: Tree, size: Size) -> List<Int> {
  :node(n, l, r) = e else return List.filled(size, parts(e).0)
  cell_counts(lift(l, n), size / 2) + cell_counts(lift(r, n), size / 2)
}

const twin_levels = 3
const cells = 1 << twin_levels

fn random_twin(edit rng: random.Rng) -> Twin {
  (id_levels, tree_levels) = (rng.below(twin_levels + 1), rng.below(twin_levels + 1))
  id = simplest_id(random_id(edit rng, id_levels))
  tree = simplest_tree(random_tree(edit rng, tree_levels))
  Twin.of(id, tree)
}

fn Twin.is_in_step(self) -> Bool { "{@stamp}" == stamp_text(@id, @tree) }

fn Twin.overlaps(self, other: Twin) -> Bool {
  (ours, theirs) = (owned_cells(@id, cells), owned_cells(other.id, cells))
  List.filled_by(cells, i => ours[i] and theirs[i]).has(true)
}

fn Twin.refuses(self, other: Twin) -> Bool {
  owned = owned_cells(@id, cells)
  (ours, theirs) = (cell_counts(@tree, cells), cell_counts(other.tree, cells))
  List.filled_by(cells, i => owned[i] and theirs[i] > ours[i]).has(true)
}

test "any version is observed, unless it's ahead in a cell that the stamp owns" (seed: u64) {
  var rng = random.new(seed)
  for _ in 0..20 {
    var twin = random_twin(edit rng)
    sender = random_twin(edit rng)
    if twin.refuses(sender) {
      expect twin.stamp.observe(sender.stamp.version) fails itc.ImpossibleHistory {}
    } else {
      twin.stamp.observe(sender.stamp.version)
      twin.tree = join(twin.tree, sender.tree)
    }

    expect twin.is_in_step()
  }
}

test "any stamps are joined, unless they overlap or either refuses the other" (seed: u64) {
  var rng = random.new(seed)
  for _ in 0..20 {
    var a = random_twin(edit rng), b = random_twin(edit rng)
    if a.overlaps(b) {
      expect a.stamp.join(edit b.stamp) fails itc.Overlap {}
    } else if a.refuses(b) or b.refuses(a) {
      expect a.stamp.join(edit b.stamp) fails itc.ImpossibleHistory {}
    } else {
      a.stamp.join(edit b.stamp)
      a.id = sum(a.id, b.id)
      a.tree = join(a.tree, b.tree)
      b.id = :zero
    }

    expect a.is_in_step() and b.is_in_step()
  }
}

// Most of these own a whole group of cells, so that reports often fit together, or repeat.
fn random_roll_call(edit rng: random.Rng) -> List<Twin> {
  groups = List.filled_by(cells, _ => rng.below(3))
  List.filled_by(1 + rng.below(5), _ => {
    stranger = random_twin(edit rng)
    group = rng.below(5)
    if group == 4 { return stranger }
    id = id_of_cells(groups.map(owner => owner == group))
    Twin.of(id, stranger.tree)
  })
}

fn id_of_cells(owned: [Bool]) -> Id {
  if owned is [is_owned] {
    return if is_owned { :one } else { :zero }
  }

  half = owned.size / 2
  simplest_id(:pair(id_of_cells(owned[..half]), id_of_cells(owned[half..])))
}

test "any stamp gains the cells that no report owns, unless it refuses the reports" (seed: u64) {
  var rng = random.new(seed)
  for _ in 0..20 {
    var twins = random_roll_call(edit rng)
    is_overlap = twins.any(a => twins.any(b => a.overlaps(b) and a.id != b.id))
    var twin = twins.remove(0)
    reports = twins.map(other => other.stamp.report())
    if is_overlap {
      expect twin.stamp.reclaim(reports) fails itc.Overlap {}
    } else if twins.any(other => twin.refuses(other)) {
      expect twin.stamp.reclaim(reports) fails itc.ImpossibleHistory {}
    } else {
      before = owned_cells(twin.id, cells)
      reported = twins.map(other => owned_cells(other.id, cells))
      after = List.filled_by(cells, i => before[i] or not reported.any(owned => owned[i]))
      expect twin.stamp.reclaim(reports) == (after != before)
      twin.id = id_of_cells(after)
      for other in twins { twin.tree = join(twin.tree, other.tree) }
    }

    expect twin.is_in_step()
  }
}

// Forks each stamp in turn, a round at a time. The first of the result is the one that was given.
fn forked_in_rounds(take first: Stamp, count: Size, depth_limit: Size) -> List<Stamp>? {
  var stamps: List<Stamp> = [first]
  while stamps.size <= count {
    turns = min(stamps.size, count + 1 - stamps.size)
    for i in 0..turns {
      fork = stamps[i].fork(depth_limit) catch _ { return none }
      stamps.push(fork)
    }
  }

  stamps
}

test "fork_many of any stamp fails only if one of its forks would" (seed: u64) {
  var rng = random.new(seed)
  for _ in 0..20 {
    var stamp = random_twin(edit rng).stamp
    saved = stamp.encode()
    (count, depth_limit) = (rng.below(10), rng.below(6))
    if forked_in_rounds(Stamp.decode(saved), count, depth_limit) is some(expected) {
      forks = stamp.fork_many(count, depth_limit)
      expect "{stamp}" == "{expected[0]}"
      expect forks.map(fork => "{fork}") == expected[1..].map(fork => "{fork}")
    } else {
      expect stamp.fork_many(count, depth_limit) fails itc.ForkLimit {}
      expect stamp.encode() == saved
    }
  }
}
