// Draws the paper's trees at random, and keeps a stamp beside the trees that it should match.

import itc { Stamp }
import random
import ./equations { Id, Tree, simplest_id, simplest_tree, stamp_text }

pub data Twin { stamp: Stamp, id: Id, tree: Tree }

pub fn Twin.of(id: Id, tree: Tree) -> Twin {
  Twin { stamp: Stamp.parse(stamp_text(id, tree)), id, tree }
}

pub fn Twin.is_in_step(self) -> Bool { "{@stamp}" == stamp_text(@id, @tree) }

// These are seldom in their simplest form.
pub fn random_id(edit rng: random.Rng, levels: Int) -> Id {
  if levels == 0 or rng.below(4) == 0 {
    return if rng.below(2) == 0 { :zero } else { :one }
  }

  left = random_id(edit rng, levels - 1)
  :pair(left, random_id(edit rng, levels - 1))
}

// Most numbers are small, so that there are ties.
pub fn random_tree(edit rng: random.Rng, levels: Int) -> Tree {
  width = if rng.below(10) == 0 { rng.below(56) } else { 1 }
  n = rng.below(1 << width)
  if levels == 0 or rng.below(4) == 0 { return :leaf(n) }
  left = random_tree(edit rng, levels - 1)
  :node(n, left, random_tree(edit rng, levels - 1))
}

// How deep a random twin can be.
pub const twin_levels = 3

pub fn random_twin(edit rng: random.Rng) -> Twin {
  (id_levels, tree_levels) = (rng.below(twin_levels + 1), rng.below(twin_levels + 1))
  id = simplest_id(random_id(edit rng, id_levels))
  tree = simplest_tree(random_tree(edit rng, tree_levels))
  Twin.of(id, tree)
}
