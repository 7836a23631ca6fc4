// The paper's equations, written as plainly as they can be. The counts here are relative to their
// parents', as they are there. This model mustn't use the package.

pub type Id = zero | one | pair(Id, Id)
pub type Tree = leaf(Int) | node(Int, Tree, Tree)

pub fn split(id: Id) -> (Id, Id) {
  match id {
    :zero => (:zero, :zero)
    :one => (:pair(:one, :zero), :pair(:zero, :one))
    :pair(:zero, i) => (:pair(:zero, split(i).0), :pair(:zero, split(i).1))
    :pair(i, :zero) => (:pair(split(i).0, :zero), :pair(split(i).1, :zero))
    :pair(l, r) => (:pair(l, :zero), :pair(:zero, r))
  }
}

pub fn sum(a: Id, b: Id) -> Id {
  if a is :zero { return b }
  if b is :zero { return a }
  (:pair(l1, r1), :pair(l2, r2)) = (a, b) else panic("the ids overlap")
  (l, r) = (sum(l1, l2), sum(r1, r2))
  if l is :one and r is :one { :one } else { :pair(l, r) }
}

pub fn parts(e: Tree) -> (Int, Tree, Tree) {
  match e {
    :leaf(n) => (n, :leaf(0), :leaf(0))
    :node(n, l, r) => (n, l, r)
  }
}

pub fn lift(e: Tree, m: Int) -> Tree {
  match e {
    :leaf(n) => :leaf(n + m)
    :node(n, l, r) => :node(n + m, l, r)
  }
}

fn least(e: Tree) -> Int {
  if e is :node(n, l, r) { n + min(least(l), least(r)) } else { parts(e).0 }
}

fn most(e: Tree) -> Int {
  if e is :node(n, l, r) { n + max(most(l), most(r)) } else { parts(e).0 }
}

fn norm(n: Int, l: Tree, r: Tree) -> Tree {
  if l is :leaf(m) and l == r { return :leaf(n + m) }
  m = min(least(l), least(r))
  :node(n + m, lift(l, -m), lift(r, -m))
}

pub fn join(a: Tree, b: Tree) -> Tree {
  if a is :leaf(n) and b is :leaf(m) { return :leaf(max(n, m)) }
  (n1, l1, r1) = parts(a)
  (n2, l2, r2) = parts(b)
  if n1 > n2 { return join(b, a) }
  norm(n1, join(l1, lift(l2, n2 - n1)), join(r1, lift(r2, n2 - n1)))
}

fn fill(id: Id, e: Tree) -> Tree {
  :node(n, l, r) = e else return e
  match id {
    :zero => e
    :one => :leaf(most(e))
    :pair(:one, i) => norm(n, :leaf(max(most(l), least(fill(i, r)))), fill(i, r))
    :pair(i, :one) => norm(n, fill(i, l), :leaf(max(most(r), least(fill(i, l)))))
    :pair(il, ir) => norm(n, fill(il, l), fill(ir, r))
  }
}

// The paper's "large constant", which is more than any depth here.
const expansion_cost = 1_000_000

fn grow(id: Id, e: Tree) -> (Tree, Int) {
  (n, l, r) = parts(e)
  :pair(il, ir) = id else return (:leaf(n + 1), 0)
  cost = if e is :leaf(_) { expansion_cost + 1 } else { 1 }
  goes_left = ir is :zero or (il is not :zero and grow(il, l).1 < grow(ir, r).1)
  (half, below) = if goes_left { grow(il, l) } else { grow(ir, r) }
  (if goes_left { :node(n, half, r) } else { :node(n, l, half) }, cost + below)
}

pub fn event(id: Id, e: Tree) -> Tree {
  if fill(id, e) != e { fill(id, e) } else { grow(id, e).0 }
}

pub fn simplest_id(id: Id) -> Id {
  :pair(l, r) = id else return id
  match (simplest_id(l), simplest_id(r)) {
    (:zero, :zero) => :zero
    (:one, :one) => :one
    (left, right) => :pair(left, right)
  }
}

pub fn simplest_tree(e: Tree) -> Tree {
  if e is :node(n, l, r) { norm(n, simplest_tree(l), simplest_tree(r)) } else { e }
}

fn id_text(id: Id) -> Text {
  match id {
    :zero => "0"
    :one => "1"
    :pair(l, r) => "({id_text(l)}, {id_text(r)})"
  }
}

pub fn tree_text(e: Tree) -> Text {
  match e {
    :leaf(n) => "{n}"
    :node(n, l, r) => "({n}, {tree_text(l)}, {tree_text(r)})"
  }
}

pub fn stamp_text(id: Id, e: Tree) -> Text { "({id_text(id)}, {tree_text(e)})" }

pub fn id_bits(id: Id) -> Text {
  match id {
    :zero => "000"
    :one => "001"
    :pair(:zero, i) => "01{id_bits(i)}"
    :pair(i, :zero) => "10{id_bits(i)}"
    :pair(l, r) => "11{id_bits(l)}{id_bits(r)}"
  }
}

pub fn tree_bits(e: Tree) -> Text {
  match e {
    :leaf(n) => "1{number_bits(n, 2)}"
    :node(0, :leaf(0), r) => "000{tree_bits(r)}"
    :node(0, l, :leaf(0)) => "001{tree_bits(l)}"
    :node(0, l, r) => "010{tree_bits(l)}{tree_bits(r)}"
    :node(n, :leaf(0), r) => "01100{tree_bits(:leaf(n))}{tree_bits(r)}"
    :node(n, l, :leaf(0)) => "01101{tree_bits(:leaf(n))}{tree_bits(l)}"
    :node(n, l, r) => "0111{tree_bits(:leaf(n))}{tree_bits(l)}{tree_bits(r)}"
  }
}

fn number_bits(n: Int, b: Int) -> Text {
  if n < 1 << b { "0{n.to_radix(2, b)}" } else { "1{number_bits(n - (1 << b), b + 1)}" }
}
