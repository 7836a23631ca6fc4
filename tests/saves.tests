// A join of two saved stamps in README.md's order, by a program that may stop after any step.

import itc { Stamp }

type Step = join | save_joined | delete_leaving

const on_one_device: List<Step> = [:join, :save_joined, :delete_leaving]

// Takes the steps, stops, and returns the stamps that are then read.
fn stamps_after(steps: [Step]) -> List<Stamp> {
  var staying = Stamp.parse("((1, 0), 0)"), leaving = Stamp.parse("((0, 1), 0)")
  var stored = Map.of_pairs([("staying", staying.encode()), ("leaving", leaving.encode())])
  for step in steps {
    match step {
      :join => staying.join(edit leaving)
      :save_joined => stored["staying"] = staying.encode()
      :delete_leaving => _ = stored.swap_remove("leaving")
    }
  }

  stored.values().map(bytes => Stamp.decode(bytes))
}

test "wherever a join stops, no part has two owners, and a roll call gets back any that's lost" {
  var stamps = stamps_after(on_one_device[..each(0..=on_one_device.size)])
  var stamp = stamps.swap_remove(0)
  for edit other in stamps { expect stamp.join(edit other) succeeds }
  if not stamp.owns_all() { expect stamp.reclaim([]) }
  expect "{stamp}" == "(1, 0)"
}
