// All that follows a stroke: the turtle swings, the sea washes, and the water finds its level.
// There's no clock and no chance here, so the same stroke on the same picture gives the same roll.
import ./angle { Angle }
import ./balance { hangs_lowest, water_weighs_nothing, weight_of }
import ./cell_set { CellSet }
import ./grid { cell_count }
import ./pools
import ./sea { Waterline }
import ./spray
import ./stroke { Stroke, is_painted }
import ./swing { Swing, ticks_per_second }
import ./world { Player, World, has_same_land }

// Water that's still on the move this long after the swing is left where it is.
const max_draining_ticks = 6 * ticks_per_second

// Smaller pools are only beads on the grid's rough edges, and run off at the end of a roll.
const smallest_pool = 6

// The turtle at rest, with all that it carries.
pub type Picture { pub readonly world: World, pub readonly angle: Angle }
  claim @world.spray.is_empty()
  // This is on the type, so it holds for every picture on every sheet.
  claim hangs_lowest(@world, @angle)

pub fn Picture.new() -> Picture {
  var world = World()
  sea.wash(edit world, Waterline(Swing { from: 0, to: 0 }, 0))
  proof balance.a_bare_turtle_is_balanced(world, 0)
  Picture { world, angle: 0 }
}

pub fn Picture.after(self, painted: Stroke, player: Player) -> Picture {
  claim is_painted(@world, painted, player, result.world)

  // Nobody ever loses land that they've painted.
  claim every index in 0..cell_count {
    if @world.cells[index].is_solid() { result.world.cells[index] == @world.cells[index] }
  }

  var roll = Roll(self, painted, player)
  spec start = roll
  while not roll.is_over { roll.advance() }
  proof water_weighs_nothing(roll.world, start.world)
  Picture { angle: roll.swing.to, world: roll.world }
}

pub type Roll {
  pub readonly world: World,
  pub readonly swing: Swing,
  pub readonly tick: Int = 0,
  pub readonly is_over: Bool = false,
}

pub fn Roll.new(before: Picture, painted: Stroke, player: Player) -> Roll {
  var world = copy before.world
  stroke.paint(edit world, painted, player)
  to = balance.resting_angle(weight_of(world.cells), before.angle)
  swing = Swing { from: before.angle, to }

  // Sea that the stroke has shut in is caught water from the start.
  sea.wash(edit world, Waterline(swing, 0))
  Roll { world, swing }
}

pub fn Roll.at_rest(picture: Picture) -> Roll {
  Roll {
    world: picture.world,
    swing: Swing { from: picture.angle, to: picture.angle },
    is_over: true,
  }
}

pub fn Roll.advance(edit self) uses nothing {
  // Water never wears land away, or gets inside it.
  claim has_same_land(@world, old @world)
  claim @swing == old @swing
  claim if @is_over and not old @is_over { @world.spray.is_empty() }

  if @is_over { return }

  @tick += 1
  waterline = Waterline(@swing, @tick)
  ticks_at_rest = @tick - @swing.last_tick()
  if needs_wash(ticks_at_rest, waterline.speed) { sea.wash(edit @world, waterline) }
  has_flowed = pools.flow(edit @world, waterline.tilt)
  is_still = not has_flowed and @world.spray.is_empty()
  spray.fall(edit @world, waterline)

  @is_over = ticks_at_rest >= max_draining_ticks or (ticks_at_rest >= 0 and is_still)
  if @is_over {
    dry_off(edit @world)
    sea.wash(edit @world, waterline)
  }
}

// Washing is most of the work, so it's done less often while the turtle is barely moving.
fn needs_wash(ticks_at_rest: Int, speed: F64) -> Bool {
  ticks_at_rest <= 0 and (speed.abs() > 0.01 or ticks_at_rest % 4 == 0)
}

// Sends the last stray drops back to the sea, unless a closed loop holds them.
fn dry_off(edit world: World) {
  claim has_same_land(world, old world)
  claim world.spray.is_empty()

  outdoors = CellSet.free_in(world).joined_to_the_edge()
  while world.spray.first() is some(drop) {
    index = drop.cell
    world.move_drop(
      0,
      if outdoors.has(index) or not grid.is_inner(index) {
        :sinks
      } else {
        spray.landing_near(index, world)
      },
    )
  }

  for pool in pools.find_all(world) {
    if pool.size >= smallest_pool or not outdoors.has(pool[0]) { continue }
    for index in pool { world.fill(index, :air) }
  }
}
