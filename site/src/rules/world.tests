const drop = Drop { place: Vector {}, cell: 8, velocity: Vector {} }

test "a drop goes from the sea to a pool, through the air and back" {
  var world = World()
  world.fill(7, :pool)
  world.shift(7, 8)
  expect (world.sea, world.at(7), world.at(8)) == (99_999, :air, :pool)

  world.spill(8, drop)
  expect (world.sea, world.at(8), world.spray.size) == (99_999, :air, 1)

  world.move_drop(0, :lands(9))
  expect (world.sea, world.at(9), world.spray.size) == (99_999, :pool, 0)

  world.spill(9, drop)
  world.move_drop(0, :sinks)
  expect world == World()
}

test "land squeezes a pool's drop back to the sea, and then stays as it is" {
  var world = World()
  world.fill(7, :pool)
  world.fill(7, :land(:solid))
  world.fill(7, each(Cell.pool, Cell.air, Cell.land(:striped)))
  expect (world.sea, world.at(7)) == (100_000, :land(:solid))
}
