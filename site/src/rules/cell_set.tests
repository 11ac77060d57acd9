import random

// Spreads from the corners a cell at a time.
fn plainly_joined(set: CellSet) -> CellSet {
  var joined = CellSet(), waiting: List<(Int, Int)> = [(0, 0), (0, 205), (205, 0), (205, 205)]
  while waiting.pop() is some((row, column)) {
    index = row * side + column
    if not (0 <= column < side and set.has(index)) or joined.has(index) { continue }
    joined.add(index)
    waiting.extend([(row - 1, column), (row + 1, column), (row, column - 1), (row, column + 1)])
  }

  joined
}

test "filling by runs finds the same cells as filling one by one" {
  var rng = random.new(each(u64(1), 2, 3, 4, 5, 6)), maze = CellSet()
  for index in 0..cell_count {
    if rng.below(100) < 66 { maze.add(index) }
  }

  expect maze.joined_to_the_edge() == plainly_joined(maze)
}
