// Drops in the air. They fall straight through the view while the land turns under them, and end
// up in the sea or in whichever hollow is in the way.
import ./angle { Tilt }
import ./grid { cell_size }
import ./sea { Waterline }
import ./vector { Vector }
import ./world { Drop, Fate, World, has_same_land }

// In the grid's units and ticks.
const gravity = 0.9
const top_speed = 26.0

pub fn fall(edit world: World, waterline: Waterline) {
  claim has_same_land(world, old world)
  claim world.sea >= old world.sea

  turn = Tilt(waterline.speed)
  for number in reverse 0..world.spray.size {
    world.move_drop(number, fate_of(world.spray[number], world, waterline, turn))
  }
}

fn fate_of(drop: Drop, world: World, waterline: Waterline, turn: Tilt) -> Fate {
  velocity = Vector { x: drop.velocity.x, y: min(drop.velocity.y + gravity, top_speed) }
  flight = turn.to_grid(drop.place) + waterline.tilt.to_grid(velocity) - drop.place

  // The flight is followed a cell at a time, so that a drop can't jump over a thin wall.
  steps = (flight.length() / F64(cell_size)).to_int_clamped(0, 100) + 1
  var place = drop.place, cell = drop.cell
  for step in 1..=steps {
    next = drop.place + flight * (F64(step) / F64(steps))
    to = next.cell_index()
    if world.at(to) is :pool or not world.has_way(cell, to) { return landing_near(cell, world) }

    // A hollow can reach below the sea's level, and what falls into it still belongs to it.
    if world.at(to) is :sea and waterline.covers(next) { return :sinks }
    place = next
    cell = to
  }

  :flies(Drop { place, cell, velocity })
}

// Other drops may have got there first, so this looks through them for the nearest free cell. If
// there's none, the sea has filled a closed loop while the drop was in the air, and gets one back.
pub fn landing_near(start: Int, world: World) -> Fate {
  var waiting = Deque<Int>(), seen = Set.of([start])
  waiting.push_back(start)
  while waiting.pop_front() is some(index) {
    match world.at(index) {
      :air => return :lands(index)
      :sea => return :sinks
      :shell | :land(_) => continue
      :pool => {
        for step in grid.side_steps {
          if seen.add(index + step) { waiting.push_back(index + step) }
        }
      }
    }
  }

  :sinks
}
