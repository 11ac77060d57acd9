import ./angle { Angle }
import ./shapes { box, cup, dry_world, index_of, pooled }

fn calm(angle: Angle) -> Waterline { Waterline(Swing { from: angle, to: angle }, 0) }

test "the sea covers the lower half, and leaves what rises out of it" {
  var world = World()
  wash(edit world, calm(0))
  expect (world.at(index_of(500, -5)), world.at(index_of(500, 5))) == (:air, :sea)
  wash(edit world, calm(1800))
  expect (world.at(index_of(500, -5)), world.at(index_of(500, 5))) == (:sea, :air)
  expect world.sea == 100_000
}

test "a closed loop fills when it goes under, and not before" {
  var world = dry_world([box(0, -600)])
  wash(edit world, calm(0))
  expect pooled(world) == 0
  wash(edit world, calm(1800))
  wash(edit world, calm(0))
  expect (pooled(world), world.sea) == (256, 100_000 - 256)
}

test "a cup has its own water only while its rim is above the sea" {
  var world = dry_world([cup(600, 100)])
  wash(edit world, calm(0))
  expect pooled(world) == 16 * 8
  wash(edit world, calm(900))
  expect (pooled(world), world.sea) == (0, 100_000)
}

test "a plank lifts water out of the sea only while it's rising" {
  (swing, is_rising) =
    each((Swing { from: 0, to: 1800 }, true), (Swing { from: 900, to: 900 }, false))
  var world = dry_world([shapes.lines([(0, 500), (0, 900)])])
  wash(edit world, calm(0))
  for tick in 0..70 { wash(edit world, Waterline(swing, tick)) }
  expect (pooled(world) > 0) == is_rising
}
