test "a run parks after exactly its degrees" {
  var machine = Machine()
  direction = each(Direction.all)
  machine.start(direction, 10)
  machine.run_for(1399)
  expect machine.mode == :running

  machine.run_for(1000)
  expect machine.mode == :stopped
  expect machine.arm.tower_bearing(tower_count) == 10_000 * direction.sign
}

test "a run without an end circles until it's stopped" {
  var machine = Machine()
  machine.start(:forward, none)
  machine.run_for(140 * 400)
  machine.stop()
  machine.run_for(100)
  expect machine.arm.tower_bearing(tower_count) == 400_000
}
