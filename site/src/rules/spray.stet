// Drops in the air. They fall straight through the view while the land turns under them, and end
// up in the sea or in whichever hollow is in the way.
import ./angle { Tilt }
import ./grid { cell_size }
import ./loops {
  are_joined, is_sea_outdoors, is_searched, is_wall, only_overflows, respects_walls, walls_of,
}
import ./sea { Waterline }
import ./vector { Vector }
import ./world { Drop, Fate, World, has_same_land }

// In the grid's units and ticks.
const gravity = 0.9
const top_speed = 26.0

pub fn fall(edit world: World, waterline: Waterline) {
  proved require is_sea_outdoors(world)
  claim has_same_land(world, old world)
  claim world.sea >= old world.sea
  claim only_overflows(old world, world)

  turn = Tilt(waterline.speed)
  for number in reverse 0..world.spray.size {
    invariant has_same_land(world, old world) and world.sea >= old world.sea

    world.move_drop(number, fate_of(world.spray[number], world, waterline, turn))
  }
}

fn fate_of(drop: Drop, world: World, waterline: Waterline, turn: Tilt) -> Fate {
  proved require is_sea_outdoors(world)
  claim respects_walls(world, drop.cell, result)

  velocity = Vector { x: drop.velocity.x, y: min(drop.velocity.y + gravity, top_speed) }
  flight = turn.to_grid(drop.place) + waterline.tilt.to_grid(velocity) - drop.place

  // The flight is followed a cell at a time, so that a drop can't jump over a thin wall.
  steps = (flight.length() / F64(cell_size)).to_int_clamped(0, 100) + 1
  var place = drop.place, cell = drop.cell
  for step in 1..=steps {
    invariant are_joined(walls_of(world), drop.cell, cell)

    next = drop.place + flight * (F64(step) / F64(steps))
    to = next.cell_index()
    if world.at(to) is :pool or not world.has_way(cell, to) { return landing_near(cell, world) }
    proof loops.a_way_joins_its_ends(world, cell, to)
    proof loops.joins_add_up(walls_of(world), drop.cell, cell, to)

    // A hollow can reach below the sea's level, and what falls into it still belongs to it.
    if world.at(to) is :sea and waterline.covers(next) {
      proof loops.drops_that_reach_the_sea_may_sink(world, drop.cell, to)
      return :sinks
    }

    place = next
    cell = to
  }

  :flies(Drop { place, cell, velocity })
}

// Other drops may have got there first, so this looks through them for the nearest free cell. If
// there's none, the sea has filled a closed loop while the drop was in the air, and gets one back.
pub fn landing_near(start: Int, world: World) -> Fate {
  proved require is_sea_outdoors(world)
  claim respects_walls(world, start, result)

  spec walls = walls_of(world)
  var reached: List<Int> = [start], seen = Set.of([start]), searched = 0
  while reached.get(searched) is some(index) {
    invariant every cell in seen { reached.has(cell) }
    invariant every cell in reached { is_wall(walls, cell) or are_joined(walls, start, cell) }
    invariant every at in 0..searched { is_searched(world, seen, reached[at]) }

    match world.at(index) {
      :air => return :lands(index)
      :sea => {
        proof loops.drops_that_reach_the_sea_may_sink(world, start, index)
        return :sinks
      }
      :shell | :land(_) => {}
      :pool => {
        proof loops.joins_spread(walls, start, index)
        reach_neighbors(index, edit reached, edit seen)
      }
    }

    searched += 1
  }

  proof loops.a_vain_search_means_full(world, seen, start)
  :sinks
}

fn reach_neighbors(index: Int, edit reached: List<Int>, edit seen: Set<Int>) {
  require 0 <= index < grid.cell_count
  claim every step in grid.side_steps { seen.has(index + step) }
  claim every cell in old seen { seen.has(cell) }
  claim every cell in seen { (old seen).has(cell) or reached.has(cell) }
  claim reached.starts_with(old reached)
  claim every cell in reached { (old reached).has(cell) or loops.share_a_side(index, cell) }

  for step in grid.side_steps {
    if seen.add(index + step) { reached.push(index + step) }
  }
}
