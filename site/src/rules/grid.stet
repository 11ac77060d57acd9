// The grid of cells that turns with the turtle. Its origin is the middle of the shell, and y points
// to the turtle's belly.
import json { Json }

pub const cell_size = 10

// Land can be painted this far from the middle.
pub const reach = 1000

// The grid is a little wider than the reach, so the sea can always get round the land.
pub const side = 206
pub const cell_count = side * side
const half_width = side * cell_size / 2

// The shell is two halves of ellipses, a high one for the back and a shallow one for the belly.
pub const shell_half_width = 270
pub const back_height = 230
pub const belly_depth = 110

// Cells are numbered row by row, and adding one of these to a cell's index gives a neighbor's.
pub const side_steps: [Int; 4] = [-side, -1, 1, side]
pub const all_steps: [Int; 8] = [-side, -1, 1, side, -side - 1, -side + 1, side - 1, side + 1]

pub fn are_beside(a: Int, b: Int) -> Bool {
  b == a - side or b == a - 1 or b == a + 1 or b == a + side
}

// Whether a cell is on the grid, and not in its outermost rows or columns.
pub fn is_inner(index: Int) -> Bool {
  side <= index < cell_count - side and 0 < index % side < side - 1
}

pub data Point { x: Int, y: Int }
pub Point is Json

pub fn Point.is_within(self, distance: Int, other: Point) -> Bool {
  (across, down) = (@x - other.x, @y - other.y)
  across * across + down * down <= distance * distance
}

pub fn Point.is_on_shell(self) -> Bool {
  height = if @y < 0 { back_height } else { belly_depth }
  stretched = Point { x: @x * height, y: @y * shell_half_width }
  stretched.is_within(shell_half_width * height, Point { x: 0, y: 0 })
}

// The coordinate of the middle of a row or a column.
pub fn line_middle(line: Int) -> Int { line * cell_size + cell_size / 2 - half_width }

// The row or column that has this coordinate.
pub fn line_at(coordinate: Int) -> Int { (coordinate + half_width).floor_div(cell_size) }

pub fn middle_of(index: Int) -> Point {
  Point { x: line_middle(index % side), y: line_middle(index / side) }
}

pub fn index_at(point: Point) -> Int? {
  (column, row) = (line_at(point.x), line_at(point.y))
  if 0 <= column < side and 0 <= row < side { row * side + column } else { none }
}
