test "a cell's middle is in that cell" {
  for index in 0..cell_count { expect index_at(middle_of(index)) == index }
}

test "the grid is centered on the turtle, and ends just past the reach" {
  expect middle_of(0) == Point { x: -1025, y: -1025 }
  expect middle_of(cell_count - 1) == Point { x: 1025, y: 1025 }
  expect index_at(Point { x: 1030, y: 0 }) is none
  expect index_at(Point { x: 0, y: -1031 }) is none
}

test "the back is higher than the belly is deep" {
  expect Point { x: 0, y: -200 }.is_on_shell()
  expect not Point { x: 0, y: 200 }.is_on_shell()
  expect not Point { x: 250, y: -200 }.is_on_shell()
}
