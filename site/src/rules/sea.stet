// The sea wets whatever goes under it, and takes back any water that's open to it.
import ./angle { Tilt }
import ./cell_set { CellSet }
import ./grid { cell_count, cell_size, side }
import ./loops { is_outdoors, is_sea_outdoors, walls_of }
import ./swing { Swing }
import ./vector { Vector }
import ./world { Cell, World, all_water, has_same_land }

// The surface is sampled this many cells to each side, which covers the grid's corners.
const half_span = 150

// How many cells of water the land lifts for each unit that it rises in a tick, and at most.
const scoop_gain = 0.9
const deepest_scoop = 20

// Where the sea's surface crosses the grid at one tick. `speed` is the turn since the last, in
// radians.
pub type Waterline {
  pub readonly tilt: Tilt,
  pub readonly speed: F64,
  levels: List<F64>,
  highest_wave: F64,
}
  claim @levels.size == 2 * half_span

pub fn Waterline.new(swing: Swing, tick: Int) -> Waterline {
  levels = List.filled_by(2 * half_span, sample => {
    swing.sea_level(F64((sample - half_span) * cell_size + cell_size / 2), F64(tick))
  })

  highest_wave = levels.map(level => level.abs()).max() else 0.0
  Waterline {
    tilt: Tilt(swing.turned_at(F64(tick))),
    speed: swing.speed_at(F64(tick)),
    highest_wave,
    levels,
  }
}

pub fn Waterline.covers(self, place: Vector) -> Bool {
  seen = @tilt.to_view(place)
  if seen.y.abs() > @highest_wave { return seen.y > 0.0 }
  sample = (seen.x / F64(cell_size) + F64(half_span)).to_int_clamped(0, 2 * half_span - 1)
  seen.y > @levels[sample]
}

pub spec fn Waterline.is_over(self, index: Int) -> Bool {
  opaque

  0 <= index < cell_count
    and @covers(Vector { x: line_middles[index % side], y: line_middles[index / side] })
}

// The sea can't run dry unless more than half of all the water is in the air.
pub spec fn has_water_to_spare(world: World) -> Bool { world.spray.size < all_water - cell_count }

// All that a wash may do to a cell. A dry one gets wet only by going under, and a pool goes only to
// the open sea.
spec fn may_become(before: Cell, after: Cell, is_under: Bool, is_open: Bool) -> Bool {
  after == before or match after {
    :sea => is_under and is_open and not before.is_solid()
    :pool => before is :sea or (before is :air and is_under)
    :air => before is :sea and not is_under
    :shell | :land(_) => false
  }
}

pub spec fn is_washed(before: World, waterline: Waterline, after: World) -> Bool {
  identical(after.spray, before.spray) and every index in 0..cell_count {
    may_become(
      before.cells[index],
      after.cells[index],
      waterline.is_over(index),
      is_outdoors(walls_of(before), index),
    )
  }
}

// Water that's below the surface but walled off from the open sea becomes a pool, and a pool stays
// with the land as that rises. This is how a hollow catches water.
pub fn wash(edit world: World, waterline: Waterline) {
  claim has_same_land(world, old world)
  claim is_washed(old world, waterline, world)
  claim if is_sea_outdoors(old world) or has_water_to_spare(world) { is_sea_outdoors(world) }

  // Whatever goes under gets wet.
  claim if has_water_to_spare(world) {
    every index in 0..cell_count {
      if waterline.is_over(index) { world.cells[index] is not :air }
    }
  }

  sunken = sunken_cells(world, waterline)
  open_sea = sunken.joined_to_the_edge()
  spec walls = walls_of(world)
  prove every index in 0..cell_count {
    if open_sea.has(index) { is_outdoors(walls, index) }
  }

  for index in 0..cell_count {
    invariant every later in index..cell_count { world.cells[later] == (old world).cells[later] }
    invariant every done in 0..index {
      may_become(
        (old world).cells[done],
        world.cells[done],
        waterline.is_over(done),
        is_outdoors(walls, done),
      )
    }

    invariant if has_water_to_spare(world) {
      every done in 0..index {
        (world.cells[done] is not :sea or is_outdoors(walls, done))
          and (world.cells[done] is not :air or not waterline.is_over(done))
      }
    }

    cell = world.cells[index]
    if open_sea.has(index) {
      if cell is not :sea { world.fill(index, :sea) }
    } else if sunken.has(index) {
      if cell is not :pool { world.fill(index, :pool) }
    } else if cell is :sea {
      world.fill(index, if is_scooped(world, index, waterline) { :pool } else { :air })
    }
  }

  proof loops.same_land_has_same_walls(world, old world)
}

// Rising land lifts the water that lies on it clear of the sea, as a spoon does. The faster it
// rises, the deeper the spoonful.
fn is_scooped(world: World, index: Int, waterline: Waterline) -> Bool {
  seen = waterline.tilt.view_of_cell(index)
  rise = -seen.x * waterline.speed
  for below in 1..=(rise * scoop_gain).to_int_clamped(0, deepest_scoop) {
    place = waterline.tilt.to_grid(seen + Vector { y: F64(below * cell_size) })
    if world.at(place.cell_index()) is :land(_) { return true }
  }

  false
}

fn sunken_cells(world: World, waterline: Waterline) -> CellSet {
  claim every index in 0..cell_count { result.has(index) == is_sunken(world, waterline, index) }

  var sunken = CellSet()
  for row in 0..side {
    for column in 0..side {
      invariant every other in 0..cell_count {
        sunken.has(other) == (other < row * side + column and is_sunken(world, waterline, other))
      }

      index = row * side + column
      prove index % side == column and index / side == row
      middle = Vector { x: line_middles[column], y: line_middles[row] }
      if waterline.covers(middle) and not world.cells[index].is_solid() { sunken.add(index) }
    }
  }

  sunken
}

spec fn is_sunken(world: World, waterline: Waterline, index: Int) -> Bool {
  0 <= index < cell_count and waterline.is_over(index) and not world.cells[index].is_solid()
}

const line_middles: List<F64> = List.filled_by(side, line => F64(grid.line_middle(line)))
