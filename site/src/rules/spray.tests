import ./shapes { cup, dry_world, index_of, pooled }
import ./swing { Swing }

// Lets three drops go from the same place, high above a cup or beside it.
fn after_dripping(x: Int) -> World {
  var world = dry_world([cup(600, -100)])
  for _ in 0..3 {
    world.fill(index_of(x, -705), :pool)
    world.spill(index_of(x, -705), Drop {
      place: Vector { x: F64(x), y: -705.0 },
      velocity: Vector {},
    })
  }

  for _ in 0..60 { fall(edit world, Waterline(Swing { from: 0, to: 0 }, 0)) }

  world
}

test "a thin floor stops drops at full speed, even when they all land together" {
  world = after_dripping(605)
  expect (pooled(world), world.spray.size, world.sea) == (3, 0, 99_997)
  expect world.at(index_of(605, -125)) is :pool
}

test "drops that miss the land join the sea" {
  world = after_dripping(405)
  expect (pooled(world), world.spray.size, world.sea) == (0, 0, 100_000)
}

test "a drop is left behind when the land turns" {
  drop = Drop { place: Vector { y: -900.0 }, velocity: Vector {} }
  waterline = Waterline(Swing { from: 100, to: 100 }, 0)
  :flies(moved) = fate_of(drop, World(), waterline, waterline.tilt) else panic("it should fly")
  expect waterline.tilt.to_view(moved.place).rounded() == grid.Point { x: 0, y: -899 }
}

test "a drop can't slip between two cells of land that touch at a corner" {
  var world = World()
  drop = Drop { place: Vector { x: 606.0, y: -504.0 }, velocity: Vector { x: 6.0, y: 5.1 } }
  waterline = Waterline(Swing { from: 0, to: 0 }, 0)
  corner = each([(615, -505), (605, -495)], [(605, -495), (615, -505)])
  world.fill(index_of(corner[0].0, corner[0].1), :land(:solid))
  expect fate_of(drop, world, waterline, waterline.tilt) is :flies(_)
  world.fill(index_of(corner[1].0, corner[1].1), :land(:solid))
  expect fate_of(drop, world, waterline, waterline.tilt) == :lands(index_of(605, -505))
}

test "the grid's edge doesn't stop a drop that's leaving or coming back" {
  (x, speed) = each((1015.0, 20.0), (1035.0, -20.0))
  drop = Drop { place: Vector { x, y: -500.0 }, velocity: Vector { x: speed } }
  waterline = Waterline(Swing { from: 0, to: 0 }, 0)
  expect fate_of(drop, World(), waterline, waterline.tilt) is :flies(_)
}
