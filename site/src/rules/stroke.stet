// A stroke of the brush, and the land that it leaves.
import json { Json }
import ./grid { Point, cell_count, reach, side }
import ./world { Player, World }

pub table Width | label: Str | radius: Int {
  fine          | "Fine"     | 18
  bold          | "Bold"     | 34
  huge          | "Huge"     | 72
}

pub Width is Json

// The brush leaves a round dab of land at each point, on the grid.
pub data Stroke { width: Width, dabs: List<Point> }
pub Stroke is Json

pub fn paint(edit world: World, stroke: Stroke, player: Player) {
  // The brush paints nothing but land, and never takes over land that's already there.
  claim every index in 0..grid.cell_count {
    world.cells[index] == (old world).cells[index]
      or (world.cells[index] == :land(player) and not (old world).cells[index].is_solid())
  }

  for dab in stroke.dabs {
    for index in cells_under(dab, stroke.width.radius) { world.fill(index, :land(player)) }
  }
}

// The cells within reach whose middles a dab covers.
pub fn cells_under(dab: Point, radius: Int) -> List<Int> {
  var covered = List<Int>()
  for row in grid.line_at(dab.y - radius)..=grid.line_at(dab.y + radius) {
    for column in grid.line_at(dab.x - radius)..=grid.line_at(dab.x + radius) {
      middle = Point { x: grid.line_middle(column), y: grid.line_middle(row) }
      if middle.is_within(radius, dab) and middle.is_within(reach, Point { x: 0, y: 0 }) {
        covered.push(row * side + column)
      }
    }
  }

  covered
}

// Ink that only goes over the shell, or over older land, weighs nothing.
pub fn Stroke.adds_land_to(self, world: World) -> Bool {
  @dabs.any(dab => cells_under(dab, @width.radius).any(index => not world.at(index).is_solid()))
}
