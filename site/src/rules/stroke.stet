// A stroke of the brush, and the land that it leaves.
import json { Json }
import ./grid { Point, cell_count, reach, side }
import ./world { Cell, Player, World }

part proofs/stroke

pub table Width | label: Str | radius: Int {
  fine          | "Fine"     | 18
  bold          | "Bold"     | 34
  huge          | "Huge"     | 72
}

pub Width is Json

// The brush leaves a round dab of land at each point, on the grid. A mirrored stroke has a twin for
// each dab, and those are a line of their own. A demo stroke is one that Show me painted.
pub data Stroke { width: Width, dabs: List<Point>, twins: List<Point> = [], is_demo: Bool = false }
pub Stroke is Json { omits_defaults = true }

pub fn Stroke.all_dabs(self) -> List<Point> { @dabs + @twins }
pub fn Stroke.dab_count(self) -> Int { @dabs.size + @twins.size }

// The cell is within reach, and the dab covers its middle.
spec fn is_under(index: Int, dab: Point, radius: Int) -> Bool {
  opaque

  if not (0 <= index < cell_count) { return false }
  Point { x, y } = grid.middle_of(index)
  (x - dab.x) * (x - dab.x) + (y - dab.y) * (y - dab.y) <= radius * radius
    and x * x + y * y <= reach * reach
}

pub spec fn Stroke.covers(self, index: Int) -> Bool {
  any dab in @dabs + @twins { is_under(index, dab, @width.radius) }
}

pub spec fn Stroke.covers_a_free_cell(self, world: World) -> Bool {
  any index in 0..cell_count { @covers(index) and not world.cells[index].is_solid() }
}

pub spec fn any_covers(strokes: [Stroke], index: Int) -> Bool {
  any stroke in strokes { stroke.covers(index) }
}

// All the old land is as it was, each free cell that the strokes cover is now the painter's, and
// nothing else is solid.
pub spec fn is_painted(before: World, strokes: [Stroke], player: Player, after: World) -> Bool {
  every index in 0..cell_count {
    if before.cells[index].is_solid() {
      after.cells[index] == before.cells[index]
    } else if any_covers(strokes, index) {
      after.cells[index] == :land(player)
    } else {
      not after.cells[index].is_solid()
    }
  }
}

pub fn paint(edit world: World, strokes: [Stroke], player: Player) {
  claim is_painted(old world, strokes, player, world)
  claim identical(world.spray, (old world).spray)

  // The brush paints nothing but land, and never takes over land that's already there.
  claim every index in 0..grid.cell_count {
    world.cells[index] == (old world).cells[index]
      or (world.cells[index] == :land(player) and not (old world).cells[index].is_solid())
  }

  for stroke in strokes { paint_dabs(edit world, stroke, player) }
}

pub fn painted_on(take world: World, strokes: [Stroke], player: Player) -> World {
  paint(edit world, strokes, player)
  world
}

fn paint_dabs(edit world: World, stroke: Stroke, player: Player) {
  claim every index in 0..cell_count {
    world.cells[index] == inked((old world).cells[index], player, stroke.covers(index))
  }

  dabs = stroke.all_dabs()
  for at, dab in dabs {
    invariant every index in 0..cell_count {
      world.cells[index] == inked((old world).cells[index], player, any done in dabs[..at] {
        is_under(index, done, stroke.width.radius)
      })
    }

    paint_cells(edit world, cells_under(dab, stroke.width.radius), player)
  }
}

fn paint_cells(edit world: World, covered: [Int], player: Player) {
  claim every index in 0..cell_count {
    world.cells[index] == inked((old world).cells[index], player, covered.has(index))
  }

  for next in covered { world.fill(next, :land(player)) }
}

spec fn inked(cell: Cell, player: Player, is_covered: Bool) -> Cell {
  if is_covered and not cell.is_solid() { :land(player) } else { cell }
}

// The cells within reach whose middles a dab covers.
pub fn cells_under(dab: Point, radius: Int) -> List<Int> {
  require radius >= 0
  claim every index in result { is_under(index, dab, radius) }
  claim every index in 0..cell_count {
    if is_under(index, dab, radius) { result.has(index) }
  }

  (top, bottom) = (grid.line_at(dab.y - radius), grid.line_at(dab.y + radius) + 1)
  (left, right) = (grid.line_at(dab.x - radius), grid.line_at(dab.x + radius) + 1)
  prove every index in 0..cell_count {
    if is_under(index, dab, radius) {
      top <= index / side < bottom and left <= index % side < right
    }
  } by {
    fits_in_a_square(index, dab, radius)
  }

  var covered = List<Int>()
  for row in top..bottom {
    invariant every index in covered { is_under(index, dab, radius) }

    for column in left..right {
      invariant every index in covered { is_under(index, dab, radius) }
      invariant every index in 0..cell_count {
        if is_under(index, dab, radius)
            and (index / side < row or (index / side == row and index % side < column)) {
          covered.has(index)
        }
      }

      middle = Point { x: grid.line_middle(column), y: grid.line_middle(row) }
      if middle.is_within(radius, dab) and middle.is_within(reach, Point { x: 0, y: 0 }) {
        covered.push(row * side + column)
      }
    }
  }

  covered
}

// Ink that only goes over the shell, or over older land, weighs nothing.
pub fn Stroke.adds_land_to(self, world: World) -> Bool {
  claim result == @covers_a_free_cell(world)

  @all_dabs()
    .any(dab => cells_under(dab, @width.radius).any(index => not world.at(index).is_solid()))
}
