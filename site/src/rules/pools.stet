// How caught water moves. In each tick, a pool's highest drops go to the lowest free places beside
// it. That levels the pool in its hollow, and pours it over any lip that's too low.
import ./angle { Tilt }
import ./cell_set { CellSet }
import ./grid { Point, cell_count, side }
import ./loops { are_joined, is_watertight, walls_of }
import ./vector { Vector }
import ./world { Drop, World, has_same_land }

// A drop moves only if it ends up at least this much lower, so a level pool lies still.
const least_fall = 0.5

// Smaller pools are only beads on the grid's rough edges.
pub const smallest_pool = 6

spec fn are_all_joined(walls: [Bool], start: Int, cells: [Int]) -> Bool {
  every index in cells { are_joined(walls, start, index) }
}

// No wall divides the pool.
pub spec fn is_undivided(walls: [Bool], pool: [Int]) -> Bool {
  pool.size > 0 and are_all_joined(walls, pool[0], pool)
}

// The cells of each body of caught water.
pub fn find_all(world: World) -> List<List<Int>> {
  claim every pool in result { is_undivided(walls_of(world), pool) }
  claim every pool in result {
    every index in pool { world.at(index) is :pool }
  }

  var pools = List<List<Int>>(), found = CellSet()
  for start, cell in world.cells {
    if cell is :pool and not found.has(start) { pools.push(gather(world, start, edit found)) }
  }

  pools
}

// The cells of the pools that are too small to last.
pub fn beads(world: World) -> List<Int> {
  find_all(world).filter(pool => pool.size < smallest_pool).flat_map(pool => pool)
}

fn gather(world: World, start: Int, edit found: CellSet) -> List<Int> {
  proved require world.at(start) is :pool
  claim is_undivided(walls_of(world), result)

  var pool: List<Int> = [start], searched = 0
  found.add(start)
  while searched < pool.size {
    invariant pool.size > 0 and pool[0] == start and are_all_joined(walls_of(world), start, pool)
    invariant every index in pool { world.at(index) is :pool }

    for step in grid.side_steps {
      next = pool[searched] + step
      if world.at(next) is :pool and not found.has(next) {
        proof loops.free_neighbors_are_joined(walls_of(world), pool[searched], next)
        found.add(next)
        pool.push(next)
      }
    }

    searched += 1
  }

  pool
}

// Returns whether any water moved.
pub fn flow(edit world: World, tilt: Tilt) -> Bool {
  claim has_same_land(world, old world)
  claim world.sea == old world.sea
  claim is_watertight(old world, world)

  var has_moved = false
  for pool in find_all(world) {
    if flow_pool(edit world, pool, tilt) { has_moved = true }
  }

  has_moved
}

fn flow_pool(edit world: World, pool: [Int], tilt: Tilt) -> Bool {
  proved require is_undivided(walls_of(world), pool)
  claim has_same_land(world, old world)
  claim world.sea == old world.sea
  claim is_watertight(old world, world)

  down = step_down(tilt)
  sources = pool
    .filter(index => world.at(index - down) is not :pool)
    .sorted_by(index => tilt.view_of_cell(index).y)

  // Pouring takes time, so a cup that's swung upright quickly keeps much of what it scooped.
  max_poured = 5 + pool.size / 32
  var moved = 0, poured = 0
  for outlet in outlets(world, pool, tilt) {
    source = sources.get(moved) else break
    proof loops.same_land_has_same_walls(world, old world)
    prove pool.has(source)
    proof loops.joins_add_up(walls_of(world), source, pool[0], outlet)
    if tilt.view_of_cell(outlet).y < tilt.view_of_cell(source).y + least_fall { break }

    if world.at(outlet) is :air and world.at(outlet + down) is not (:air | :sea) {
      world.shift(source, outlet)
      moved += 1
    } else if poured < max_poured or world.at(outlet) is :sea {
      world.spill(source, drop_from(source, outlet, tilt))
      moved += 1
      poured += 1
    }
  }

  moved > 0
}

// The free cells that a pool can flow into, lowest first.
fn outlets(world: World, pool: [Int], tilt: Tilt) -> List<Int> {
  proved require is_undivided(walls_of(world), pool)
  claim are_all_joined(walls_of(world), pool[0], result)

  var found = List<Int>()
  for index in pool {
    for step in grid.all_steps {
      next = index + step
      if world.at(next) is :air | :sea and world.has_way(index, next) {
        proof loops.a_way_joins_its_ends(world, index, next)
        proof loops.joins_add_up(walls_of(world), pool[0], index, next)
        found.push(next)
      }
    }
  }

  found.sort()
  found.dedup()
  found.sorted_by(index => -tilt.view_of_cell(index).y)
}

// What to add to a cell's index for the neighbor that's most nearly below it.
fn step_down(tilt: Tilt) -> Int {
  // At this length, rounding gives each of the eight neighbors an equal share of the circle.
  down = tilt.to_grid(Vector { y: 1.3 }).rounded()
  down.y * side + down.x
}

// A drop leaps away from its pool. Its speed varies with the cell that it came from, which spreads
// a stream out with no need for chance.
fn drop_from(source: Int, outlet: Int, tilt: Tilt) -> Drop {
  outward = (tilt.view_of_cell(outlet).x - tilt.view_of_cell(source).x).sign()
  velocity = Vector { x: outward * F64(source * 7 % 11) * 0.3, y: F64(source * 5 % 13) * 0.4 }
  Drop { place: Vector.to(grid.middle_of(outlet)), cell: outlet, velocity }
}
