test "a pool goes to whoever has more of its shore, or to nobody in a tie" {
  var world = World()
  pool = [1000, 1001]
  world.fill(999, :land(:solid))
  expect owner_of(pool, world) == Player.solid
  world.fill(1002, :land(:striped))
  expect owner_of(pool, world) is none
  world.fill(1000 + grid.side, :land(:striped))
  expect owner_of(pool, world) == Player.striped
}
