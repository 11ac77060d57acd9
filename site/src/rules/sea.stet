// The sea wets whatever goes under it, and takes back any water that's open to it.
import ./angle { Tilt }
import ./cell_set { CellSet }
import ./grid { cell_count, cell_size, side }
import ./swing { Swing }
import ./vector { Vector }
import ./world { World, has_same_land }

// The surface is sampled this many cells to each side, which covers the grid's corners.
const half_span = 150

// How many cells of water the land lifts for each unit that it rises in a tick, and at most.
const scoop_gain = 0.9
const deepest_scoop = 20

// Where the sea's surface crosses the grid at one tick. `speed` is the turn since the last, in
// radians.
pub type Waterline {
  pub readonly tilt: Tilt,
  pub readonly speed: F64,
  levels: List<F64>,
  highest_wave: F64,
}

pub fn Waterline.new(swing: Swing, tick: Int) -> Waterline {
  levels = List.filled_by(2 * half_span, sample => {
    swing.sea_level(F64((sample - half_span) * cell_size + cell_size / 2), F64(tick))
  })

  highest_wave = levels.map(level => level.abs()).max() else 0.0
  Waterline {
    tilt: Tilt(swing.turned_at(F64(tick))),
    speed: swing.speed_at(F64(tick)),
    highest_wave,
    levels,
  }
}

pub fn Waterline.covers(self, place: Vector) -> Bool {
  seen = @tilt.to_view(place)
  if seen.y.abs() > @highest_wave { return seen.y > 0.0 }
  sample = (seen.x / F64(cell_size) + F64(half_span)).to_int_clamped(0, 2 * half_span - 1)
  seen.y > @levels[sample]
}

// Water that's below the surface but walled off from the open sea becomes a pool, and a pool stays
// with the land as that rises. This is how a hollow catches water.
pub fn wash(edit world: World, waterline: Waterline) {
  claim has_same_land(world, old world)

  sunken = sunken_cells(world, waterline)
  open_sea = sunken.joined_to_the_edge()
  for index in 0..cell_count {
    cell = world.cells[index]
    if open_sea.has(index) {
      if cell is not :sea { world.fill(index, :sea) }
    } else if sunken.has(index) {
      if cell is not :pool { world.fill(index, :pool) }
    } else if cell is :sea {
      world.fill(index, if is_scooped(world, index, waterline) { :pool } else { :air })
    }
  }
}

// Rising land lifts the water that lies on it clear of the sea, as a spoon does. The faster it
// rises, the deeper the spoonful.
fn is_scooped(world: World, index: Int, waterline: Waterline) -> Bool {
  seen = waterline.tilt.view_of_cell(index)
  rise = -seen.x * waterline.speed
  for below in 1..=(rise * scoop_gain).to_int_clamped(0, deepest_scoop) {
    place = waterline.tilt.to_grid(seen + Vector { y: F64(below * cell_size) })
    if world.at(place.cell_index()) is :land(_) { return true }
  }

  false
}

fn sunken_cells(world: World, waterline: Waterline) -> CellSet {
  var sunken = CellSet()
  for row in 0..side {
    for column in 0..side {
      index = row * side + column
      middle = Vector { x: line_middles[column], y: line_middles[row] }
      if waterline.covers(middle) and not world.cells[index].is_solid() { sunken.add(index) }
    }
  }

  sunken
}

const line_middles: List<F64> = List.filled_by(side, line => F64(grid.line_middle(line)))
