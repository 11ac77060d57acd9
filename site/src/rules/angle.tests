expect turn_between(3500, 100) == 200
expect turn_between(100, 3500) == -200
expect turn_between(1800, 0) == 1800

test "a quarter turn clockwise takes the right side to the bottom" {
  tilt = Tilt(radians(900))
  expect tilt.to_view(Vector { x: 500.0 }).rounded() == Point { x: 0, y: 500 }
  expect tilt.to_grid(Vector { y: 500.0 }).rounded() == Point { x: 500, y: 0 }
}

test "the depth that balances the turtle is the depth that is drawn" (
  x: i16,
  y: i16,
  angle: Angle,
) {
  point = Point { x, y }
  drawn = Tilt(radians(angle)).to_view(Vector.to(point)).y
  expect (F64(depth(point, angle)) / sine_scale).is_near(drawn, 0.01)
}
