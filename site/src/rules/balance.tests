import ./stroke { Stroke, Width }
import ./world { World }

fn angle_after(dots: [(Int, Int, Width)], current: Angle = 0) -> Angle {
  var world = World()
  for (x, y, width) in dots {
    stroke.paint(edit world, [Stroke { width, dabs: [Point { x, y }] }], :solid)
  }

  resting_angle(weight_of(world.cells), current)
}

test "one dot ends up straight below the turtle" {
  expect angle_after([(500, 0, :fine)]) == 900
  expect angle_after([(0, -500, :fine)]) == 1800
  expect angle_after([(-500, 500, :fine)]) == 3150
}

test "land pulls harder when there's more of it, or it's further out" {
  expect angle_after([(500, 0, :fine), (-500, 0, :bold)]) == 2700
  expect angle_after([(900, 0, :fine), (-500, 0, :fine)]) == 900
  expect angle_after([(500, 0, :fine), (0, 500, :fine)]) == 450
}

test "perfectly balanced land leaves the turtle as it lies" {
  expect angle_after([(500, 0, :bold), (-500, 0, :bold)], current: 1234) == 1234
}
