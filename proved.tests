// The proof would be empty if no roll call could meet what `World.reclaim` requires.
test "a World can hold a roll call, which writes off just the event that nobody heard of" {
  (laptop, phone, tablet) = (0, 1, 2)
  var world = World.new(10)
  world.fork(laptop)
  world.fork(phone)
  for _ in 0..2 {
    world.event(tablet)
    world.keep(tablet)
  }

  world.observe(phone, 1)
  world.report(phone)
  world.event(phone)
  world.discard(tablet)
  world.reclaim(laptop)
  expect "{world.replicas[laptop].stamp}" == "((1, (0, 1)), (0, 0, (0, 0, 1)))"
  expect world.history.written_off == Set.of([1])
  expect world.kept.map(snapshot => "{snapshot.version}") == ["0", "(0, 0, (0, 0, 1))"]
}
