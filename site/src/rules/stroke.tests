fn dot(x: Int, y: Int, width: Width) -> Stroke { Stroke { width, dabs: [Point { x, y }] } }

fn land_from(stroke: Stroke) -> Int {
  var world = World()
  paint(edit world, [stroke], :solid)
  world.cells.count(cell => cell is :land(_))
}

// Four by four cells, without the corners.
expect land_from(dot(0, -500, :fine)) == 12

test "a dab covers just the cells that are near it and within reach" (x: i8, y: i8, width: Width) {
  dab = Point { x: Int(x) * 9, y: Int(y) * 9 }
  var expected = List<Int>()
  for index in 0..grid.cell_count {
    middle = grid.middle_of(index)
    if middle.is_within(width.radius, dab) and middle.is_within(1000, Point { x: 0, y: 0 }) {
      expected.push(index)
    }
  }

  expect cells_under(dab, width.radius) == expected
}

test "ink doesn't take on the shell, or out of reach" {
  stroke = each(dot(0, -50, :huge), dot(1000, 1000, :huge))
  expect land_from(stroke) == 0
  expect not stroke.adds_land_to(World())
  expect dot(0, -230, :fine).adds_land_to(World())
}
