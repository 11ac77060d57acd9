import ./shapes { box, cup, drip, drop_at, dry_world, index_of, pooled, pour_in }
import ./swing { Swing }

fn let_fall(edit world: World) {
  for _ in 0..60 { fall(edit world, Waterline(Swing { from: 0, to: 0 }, 0)) }
}

// Lets three drops go from the same place, high above a cup or beside it.
fn after_dripping(x: Int) -> World {
  var world = dry_world([cup(600, -100)])
  sea.wash(edit world, Waterline(Swing { from: 0, to: 0 }, 0))
  for _ in 0..3 { drip(edit world, x, -705) }
  let_fall(edit world)
  world
}

test "a thin floor stops drops at full speed, even when they all land together" {
  world = after_dripping(605)
  expect (pooled(world), world.spray.size, world.sea) == (3, 0, 99_997)
  expect world.at(index_of(605, -125)) is :pool
}

test "drops that miss the land join the sea" {
  world = after_dripping(405)
  expect (pooled(world), world.spray.size, world.sea) == (0, 0, 100_000)
}

test "a drop is left behind when the land turns" {
  drop = drop_at(0, -900)
  waterline = Waterline(Swing { from: 100, to: 100 }, 0)
  :flies(moved) = fate_of(drop, World(), waterline, waterline.tilt) else panic("it should fly")
  expect waterline.tilt.to_view(moved.place).rounded() == grid.Point { x: 0, y: -899 }
}

test "a drop can't slip between two cells of land that touch at a corner" {
  var world = World()
  drop = drop_at(606, -504, velocity: Vector { x: 6.0, y: 5.1 })
  waterline = Waterline(Swing { from: 0, to: 0 }, 0)
  corner = each([(615, -505), (605, -495)], [(605, -495), (615, -505)])
  world.fill(index_of(corner[0].0, corner[0].1), :land(:solid))
  expect fate_of(drop, world, waterline, waterline.tilt) is :flies(_)
  world.fill(index_of(corner[1].0, corner[1].1), :land(:solid))
  expect fate_of(drop, world, waterline, waterline.tilt) == :lands(index_of(605, -505))
}

test "the grid's edge doesn't stop a drop that's leaving or coming back" {
  (x, speed) = each((1015, 20.0), (1035, -20.0))
  drop = drop_at(x, -500, velocity: Vector { x: speed })
  waterline = Waterline(Swing { from: 0, to: 0 }, 0)
  expect fate_of(drop, World(), waterline, waterline.tilt) is :flies(_)
}

test "a drop in a closed loop doesn't join the sea by falling below its level" {
  var world = dry_world([box(600, 0)])
  drip(edit world, 605, -55)
  let_fall(edit world)
  expect pooled(world) == 1 and world.at(index_of(605, 75)) is :pool
}

test "a drop that's deep in a big pool still finds the surface" {
  var world = dry_world([shapes.pinched_loop()])
  drip(edit world, 5, -605)
  pour_in(edit world, -180, -770, 180, -450)
  let_fall(edit world)
  expect pooled(world) == 36 * 32 + 1
}

test "a drop goes back to the sea if its loop has filled up without it" {
  var world = dry_world([box(0, -600)])
  drip(edit world, 5, -605)
  pour_in(edit world, -80, -680, 80, -520)
  let_fall(edit world)
  expect (pooled(world), world.spray.size, world.sea) == (256, 0, 100_000 - 256)
}
