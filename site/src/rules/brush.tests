import ./shapes { lines }

fn dragged(pointers: [(F64, F64)], sheet: Sheet) -> List<(Int, Int)> {
  var wet = Stroke { width: :fine, dabs: [] }
  for (x, y) in pointers { drag(edit wet, Vector { x, y }, sheet) }
  wet.dabs.map(dab => (dab.x, dab.y))
}

test "a quick move leaves no gaps, and a tremble leaves no dabs" {
  expect dragged([(0.0, -500.0), (40.0, -500.0), (38.0, -503.0)], Sheet())
    == [(0, -500), (12, -500), (24, -500), (36, -500)]
}

test "the brush stops at the ring" {
  expect dragged([(0.0, -958.0), (0.0, -5000.0)], Sheet()) == [(0, -958), (0, -970), (0, -982)]
}

test "ink lands under the pointer when the turtle lies on its side" {
  sheet = Sheet().after(lines([(500, 0)]))
  expect dragged([(0.0, -700.0)], sheet) == [(-700, 0)]
}
