// Compares the package's stamps, bytes and text with those that the paper's equations give.

import itc { Report, Stamp, Version }
import random
import ./helpers/bits { packed }
import ./helpers/equations {
  event, id_bits, join, simplest_id, simplest_tree, split, stamp_text, sum, tree_bits, tree_text,
}
import ./helpers/twins { Twin, random_id, random_tree }

test "every stamp is the one that the paper's equations give" (seed: u64) {
  var rng = random.new(seed)
  var twins: List<Twin> = [Twin { stamp: Stamp.seed(), id: :one, tree: :leaf(0) }]
  for _ in 0..150 {
    var twin = twins.swap_remove(rng.below(twins.size))
    choice = rng.below(10)
    if twins.is_empty() or (choice < 3 and twins.size < 10) {
      (kept, given) = split(twin.id)
      twin.id = kept
      twins.push(Twin { stamp: twin.stamp.fork(), id: given, tree: twin.tree })
    } else if choice < 5 {
      var leaving = twins.swap_remove(rng.below(twins.size))
      twin.stamp.join(edit leaving.stamp)
      twin.id = sum(twin.id, leaving.id)
      twin.tree = join(twin.tree, leaving.tree)
    } else if choice < 6 {
      sender = rng.below(twins.size)
      twin.stamp.observe(twins[sender].stamp.version)
      twin.tree = join(twin.tree, twins[sender].tree)
    } else {
      twin.stamp.event()
      twin.tree = event(twin.id, twin.tree)
    }

    expect "{twin.stamp}" == stamp_text(twin.id, twin.tree)
    expect twin.stamp.encode() == packed(id_bits(twin.id) + tree_bits(twin.tree))
    expect twin.stamp.version.encode() == packed(tree_bits(twin.tree))
    expect "{Stamp.decode(twin.stamp.encode())}" == "{twin.stamp}"
    expect Stamp.parse("{twin.stamp}").encode() == twin.stamp.encode()
    expect Version.parse("{twin.stamp.version}") == twin.stamp.version
    expect Report.parse("{twin.stamp.report()}") == twin.stamp.report()
    twins.push(twin)
  }
}

test "any stamp from another writer is simplified, and carries on as the paper says" (seed: u64) {
  var rng = random.new(seed)
  written_id = random_id(edit rng, 4)
  written_tree = random_tree(edit rng, 4)
  bytes = packed(id_bits(written_id) + tree_bits(written_tree))
  for size in 0..bytes.size { expect Stamp.decode(bytes[..size]) fails :truncated }
  expect Stamp.decode(bytes + [0]) fails :trailing_data

  id = simplest_id(written_id)
  var stamp = Stamp.decode(bytes), tree = simplest_tree(written_tree)
  for _ in 0..3 {
    expect "{stamp}" == stamp_text(id, tree)
    expect stamp.encode() == packed(id_bits(id) + tree_bits(tree))
    if id is :zero { return }
    stamp.event()
    tree = event(id, tree)
  }
}

// Puts any spacing, or none, on each side of every bracket and comma, and at the ends.
fn respaced(edit rng: random.Rng, text: Str) -> Text {
  var out = random_spacing(edit rng)
  for c in text.replace(" ", "").chars {
    is_mark = c is '(' | ',' | ')'
    if is_mark { out.add(random_spacing(edit rng)) }
    out.push_char(c)
    if is_mark { out.add(random_spacing(edit rng)) }
  }

  out + random_spacing(edit rng)
}

fn random_spacing(edit rng: random.Rng) -> Text {
  Text.from_chars(List.filled_by(rng.below(3), _ => " \t\r\n".char_list()[rng.below(4)]))
}

test "any typed text is read in its simplest form, however it's spaced" (seed: u64) {
  var rng = random.new(seed)
  id = random_id(edit rng, 4)
  tree = random_tree(edit rng, 4)
  typed = stamp_text(id, tree)
  version = tree_text(simplest_tree(tree))
  stamp = stamp_text(simplest_id(id), simplest_tree(tree))
  expect "{Version.parse(respaced(edit rng, tree_text(tree)))}" == version
  expect "{Stamp.parse(respaced(edit rng, typed))}" == stamp
  expect "{Report.parse(respaced(edit rng, "report {typed}"))}" == "report {stamp}"
}
