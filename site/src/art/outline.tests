import ../rules/shapes { index_of }

// It's positive for a curve that goes clockwise.
fn area_in_cells(curve: [Vector]) -> F64 {
  var doubled = 0.0
  for at, place in curve {
    next = curve[(at + 1) % curve.size]
    doubled += place.x * next.y - next.x * place.y
  }

  doubled / 200.0
}

test "a square pool with an island has two outlines, whose corners each lose four cells" {
  var world = World()
  for y in 400..700 by 10 {
    for x in 400..700 by 10 {
      if not (500 <= x < 600 and 500 <= y < 600) { world.fill(index_of(x, y), :pool) }
    }
  }

  [outer, island] = pool_outlines(world) else panic("there should be two outlines")
  expect area_in_cells(outer).is_near(900.0 - 16.0, 1.0)
  expect area_in_cells(island).is_near(16.0 - 100.0, 1.0)
  across = outer.map(place => place.rounded().x)
  expect (across.min(), across.max()) == (400, 700)
}
