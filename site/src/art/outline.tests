import ../rules/shapes { index_of, lines, sheet_of }

// It's positive for a curve that goes clockwise.
fn area_in_cells(curve: [Vector]) -> F64 {
  var doubled = 0.0
  for at, place in curve {
    next = curve[(at + 1) % curve.size]
    doubled += place.x * next.y - next.x * place.y
  }

  doubled / 200.0
}

test "a square pool with an island has two outlines, whose corners each lose four cells" {
  var world = World()
  for y in 400..700 by 10 {
    for x in 400..700 by 10 {
      if not (500 <= x < 600 and 500 <= y < 600) { world.fill(index_of(x, y), :pool) }
    }
  }

  [outer, island] = pool_outlines(world) else panic("there should be two outlines")
  expect area_in_cells(outer).is_near(900.0 - 16.0, 1.0)
  expect area_in_cells(island).is_near(16.0 - 100.0, 1.0)
  across = outer.map(place => place.rounded().x)
  expect (across.min(), across.max()) == (400, 700)
}

// No piece of an outline is longer than the side of a cell.
fn expect_no_streak(world: World) {
  for curve in pool_outlines(world) {
    for at, place in curve {
      expect (curve[(at + 1) % curve.size] - place).length() < 10.01
    }
  }
}

test "water that's scooped up by the ring draws no streak across the picture" {
  leaning = sheet_of(:solo, [lines([(937, -293), (-220, -669)])])
  var roll = leaning.roll_for([lines([(318, 928), (-290, -152)], width: :huge)])
  while not roll.is_over {
    roll.advance()
    expect_no_streak(roll.world)
  }
}

// The first and last rows or columns, and one between that misses the shell.
const lines_tried = [0, 1, 50, side - 2, side - 1]

test "wherever the drops are, their outlines stay close to them" (drops: List<(u8, u8)>) {
  cells = drops.map(((row, column)) => lines_tried[row % 5] * side + lines_tried[column % 5])
  var world = World()
  for index in cells { world.fill(index, :pool) }
  expect_no_streak(world)
  places = pool_outlines(world).flat_map(curve => curve.map(place => place.rounded()))
  expect places.all(place => cells.any(index => place.is_within(15, grid.middle_of(index))))
  expect cells.all(index => places.any(place => place.is_within(15, grid.middle_of(index))))
}
