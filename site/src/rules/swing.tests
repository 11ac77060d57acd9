test "a swing starts and ends at its angles, on a level sea" (swing: Swing, x: i16) {
  end = F64(swing.last_tick())
  expect (swing.turned_at(0.0) - radians(swing.from)).cos().is_near(1.0, 1e-12)
  expect swing.turned_at(end) == radians(swing.to)
  expect swing.sea_level(F64(x), 0.0) == 0.0 and swing.sea_level(F64(x), end) == 0.0
}

test "a clockwise roll heaps the sea up on the left, which is rising" {
  swing = Swing { from: 0, to: 1800 }
  expect swing.sea_level(-500.0, 60.0) < -50.0
  expect swing.sea_level(500.0, 60.0) > 50.0
}
