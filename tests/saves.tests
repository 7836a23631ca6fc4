// A join of two saved stamps in README.md's order, by a program that may stop after any step.

import itc { Stamp }

type Step = delete_leaving | send | receive | join | save_joined

const on_one_device: List<Step> = [:delete_leaving, :join, :save_joined]
const across_two: List<Step> = [:delete_leaving, :send, :receive, :join, :save_joined]

// Takes the steps, stops, and returns the stamps that are then read: the saves, and any message.
fn stamps_after(steps: [Step], take first: Stamp, take second: Stamp) -> List<Stamp> {
  var staying = first, leaving = second
  var stored = Map.of_pairs([("staying", staying.encode()), ("leaving", leaving.encode())])
  for step in steps {
    match step {
      :delete_leaving => _ = stored.swap_remove("leaving")
      :send => stored["message"] = leaving.encode()
      :receive => leaving = Stamp.decode(stored.swap_remove("message") else panic("none was sent"))
      :join => staying.join(edit leaving)
      :save_joined => stored["staying"] = staying.encode()
    }
  }

  stored.values().map(bytes => Stamp.decode(bytes))
}

test "wherever a join stops, no part has two owners, and a roll call gets back any that's lost" {
  order = each(on_one_device, across_two)
  done = order[..each(0..=order.size)]
  var stamps = stamps_after(done, Stamp.parse("((1, 0), 0)"), Stamp.parse("((0, 1), 0)"))
  var stamp = stamps.swap_remove(0)
  for edit other in stamps { expect stamp.join(edit other) succeeds }

  is_lost = done.last() is some(:delete_leaving | :receive | :join)
  expect stamp.owns_all() == not is_lost
  if is_lost { expect stamp.reclaim([]) }
  expect "{stamp}" == "(1, 0)"
}

test "a version that was stored first keeps the events of a stamp that's lost in a join" {
  leaving = Stamp.parse("((0, 1), (0, 0, 3))")
  stored = leaving.version
  var stamps = stamps_after([:delete_leaving, :join], Stamp.parse("((1, 0), 0)"), leaving)
  expect stamps.map(stamp => "{stamp}") == ["((1, 0), 0)"]

  stamps[0].observe(stored)
  expect stamps[0].reclaim([])
  stamps[0].event()
  expect stamps[0].version.compare(stored) == :after
}
