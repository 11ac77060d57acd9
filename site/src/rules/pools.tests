import ./angle { radians }
import ./shapes { box, cup, dry_world, pooled, pour_in }

fn let_settle(edit world: World, angle: Int) {
  for _ in 0..1000 {
    if not flow(edit world, Tilt(radians(angle))) { return }
  }

  panic("the water never settled")
}

test "a column of water levels out in its cup" {
  var world = dry_world([cup(0, -500)]), level = dry_world([cup(0, -500)])
  pour_in(edit world, -80, -640, -40, -520)
  pour_in(edit level, -80, -550, 80, -520)
  let_settle(edit world, 0)
  expect world == level
}

test "a cup that's upside down pours out everything, a few drops at a time" {
  var world = dry_world([cup(0, -500)])
  pour_in(edit world, -80, -620, 80, -520)
  expect flow(edit world, Tilt(radians(1800))) and world.spray.size == 10
  let_settle(edit world, 1800)
  expect (pooled(world), world.spray.size) == (0, 160)
}

test "a closed loop of the finest line never leaks" {
  var world = dry_world([box(0, -600)])
  pour_in(edit world, -80, -600, 80, -520)
  for angle in 0..3600 by 370 { let_settle(edit world, angle) }
  expect find_all(world).map(pool => pool.size) == [128]
}
