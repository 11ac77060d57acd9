// Turns the square cells of the pools into smooth closed curves.
import ../rules/cell_set { CellSet }
import ../rules/grid { Point, cell_size, side }
import ../rules/vector { Vector }
import ../rules/world { World }

// Each corner is averaged with this many on either side of it.
const smoothing = 3

// Corners are numbered row by row, as cells are, but a row has one more of them.
const corners_across = side + 1

pub fn pool_outlines(world: World) -> List<List<Vector>> { outlines_of(inked_cells(world)) }

// A curve goes clockwise round the cells, and the other way round an island.
pub fn outlines_of(cells: CellSet) -> List<List<Vector>> {
  var edges = shore_edges(cells), outlines = List<List<Vector>>()
  for start in edges.keys() {
    var corners = List<Vector>(), corner = start
    while edges.get_or_insert(corner, []).pop() is some(next) {
      corners.push(place_of_corner(corner))
      corner = next
    }

    if not corners.is_empty() { outlines.push(smoothed(smoothed(corners))) }
  }

  outlines
}

// A pool's ink spreads a cell under its shore, which leaves a purple rim and no gap.
fn inked_cells(world: World) -> CellSet {
  var inked = CellSet()
  for index, cell in world.cells {
    if cell is not :pool { continue }
    inked.add(index)
    for step in grid.all_steps {
      if world.at(index + step).is_solid() { inked.add(index + step) }
    }
  }

  inked
}

// For each corner, the corners that the shore leads to.
fn shore_edges(inked: CellSet) -> Map<Int, List<Int>> {
  var edges = Map<Int, List<Int>>()
  for index in 0..grid.cell_count {
    if not inked.has(index) { continue }
    (row, column) = (index / side, index % side)
    (above, below) = (row * corners_across + column, (row + 1) * corners_across + column)
    corners = [above, above + 1, below + 1, below]
    for at, (across, down) in [(0, -1), (1, 0), (0, 1), (-1, 0)] {
      if not (0 <= column + across < side and inked.has(index + down * side + across)) {
        edges.get_or_insert(corners[at], []).push(corners[(at + 1) % 4])
      }
    }
  }

  edges
}

fn place_of_corner(corner: Int) -> Vector {
  (row, column) = (corner / corners_across, corner % corners_across)
  middle = Point { x: grid.line_middle(column), y: grid.line_middle(row) }
  Vector.to(middle) - Vector { x: 0.5, y: 0.5 } * F64(cell_size)
}

fn smoothed(corners: [Vector]) -> List<Vector> {
  List.filled_by(corners.size, at => {
    var sum = Vector {}
    for near in at - smoothing..=at + smoothing { sum += corners[near.floor_mod(corners.size)] }
    sum / F64(2 * smoothing + 1)
  })
}
