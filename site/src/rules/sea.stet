// The sea wets whatever goes under it, and takes back any water that's open to it.
import ./angle { Tilt }
import ./grid { cell_count, cell_size, side }
import ./swing { Swing }
import ./vector { Vector }
import ./world { World }

// The surface is sampled this many cells to each side, which covers the grid's corners.
const half_span = 150

// How many cells of water the land lifts for each unit that it rises in a tick, and at most.
const scoop_gain = 0.9
const deepest_scoop = 20

// Where the sea's surface crosses the grid at one tick. `speed` is the turn since the last, in
// radians.
pub type Waterline { pub readonly tilt: Tilt, pub readonly speed: F64, levels: List<F64> }

pub fn Waterline.new(swing: Swing, tick: Int) -> Waterline {
  levels = List.filled_by(2 * half_span, sample => {
    swing.sea_level(F64((sample - half_span) * cell_size + cell_size / 2), F64(tick))
  })

  Waterline { tilt: Tilt(swing.turned_at(F64(tick))), speed: swing.speed_at(F64(tick)), levels }
}

pub fn Waterline.covers(self, place: Vector) -> Bool {
  seen = @tilt.to_view(place)
  sample = (seen.x / F64(cell_size) + F64(half_span)).to_int_clamped(0, 2 * half_span - 1)
  seen.y > @levels[sample]
}

// Water that's below the surface but walled off from the open sea becomes a pool, and a pool stays
// with the land as that rises. This is how a hollow catches water.
pub fn wash(edit world: World, waterline: Waterline) {
  is_under = cells_under(waterline)
  is_open = open_to_the_edge(world, is_under)
  for index in 0..cell_count {
    cell = world.cells[index]
    if is_open[index] {
      if cell is not :sea { world.fill(index, :sea) }
    } else if is_under[index] {
      if cell is not :pool { world.fill(index, :pool) }
    } else if cell is :sea {
      world.fill(index, if is_scooped(world, index, waterline) { :pool } else { :air })
    }
  }
}

// Rising land lifts the water that lies on it clear of the sea, as a spoon does. The faster it
// rises, the deeper the spoonful.
fn is_scooped(world: World, index: Int, waterline: Waterline) -> Bool {
  seen = waterline.tilt.view_of_cell(index)
  rise = -seen.x * waterline.speed
  for below in 1..=(rise * scoop_gain).to_int_clamped(0, deepest_scoop) {
    place = waterline.tilt.to_grid(seen + Vector { y: F64(below * cell_size) })
    if world.at(place.cell_index()) is :land(_) { return true }
  }

  false
}

fn cells_under(waterline: Waterline) -> List<Bool> {
  var is_under = List.filled(cell_count, false)
  for row in 0..side {
    for column in 0..side {
      middle = Vector { x: F64(grid.line_middle(column)), y: F64(grid.line_middle(row)) }
      is_under[row * side + column] = waterline.covers(middle)
    }
  }

  is_under
}

// Marks the cells that can be reached from the grid's edge, going only through those that are
// passable and not solid.
pub fn open_to_the_edge(world: World, is_passable: [Bool]) -> List<Bool> {
  var is_open = List.filled(cell_count, false)
  var waiting = edge_cells.filter(index => is_passable[index])
  for index in waiting { is_open[index] = true }
  while waiting.pop() is some(index) {
    for step in grid.side_steps {
      next = index + step
      if 0 <= next < cell_count
          and is_passable[next]
          and not is_open[next]
          and not world.cells[next].is_solid() {
        is_open[next] = true
        waiting.push(next)
      }
    }
  }

  is_open
}

const edge_cells: List<Int> = List.filled_by(side, line => line).flat_map(line => {
  [line, cell_count - 1 - line, line * side, line * side + side - 1]
})
