// All that follows a stroke: the turtle swings, the sea washes, and the water finds its level.
// There's no clock and no chance here, so the same stroke on the same picture gives the same roll.
import ./angle { Angle }
import ./balance { hangs_lowest, water_weighs_nothing, weight_of }
import ./cell_set { CellSet }
import ./grid { cell_count }
import ./loops { is_outdoors, is_sea_outdoors, only_overflows, walls_of }
import ./pools
import ./sea { Waterline }
import ./spray
import ./stroke { Stroke, is_painted }
import ./swing { Swing, ticks_per_second }
import ./world { Fate, Player, World, has_same_land }

// Water that's still on the move this long after the swing is left where it is.
const max_draining_ticks = 6 * ticks_per_second

// The turtle at rest, with all that it carries.
pub type Picture { pub readonly world: World, pub readonly angle: Angle }
  claim @world.spray.is_empty()
  claim is_sea_outdoors(@world)
  // This is on the type, so it holds for every picture on every sheet.
  claim hangs_lowest(@world, @angle)

pub fn Picture.new() -> Picture {
  var world = World()
  sea.wash(edit world, Waterline(Swing { from: 0, to: 0 }, 0))
  proof balance.a_bare_turtle_is_balanced(world, 0)
  Picture { world, angle: 0 }
}

pub fn Picture.after(self, painted: Stroke, player: Player) -> Picture {
  claim is_painted(@world, painted, player, result.world)

  // Nobody ever loses land that they've painted.
  claim every index in 0..cell_count {
    if @world.cells[index].is_solid() { result.world.cells[index] == @world.cells[index] }
  }

  var roll = Roll(self, painted, player)
  spec start = roll
  while not roll.is_over { roll.advance() }
  proof water_weighs_nothing(roll.world, start.world)
  Picture { angle: roll.swing.to, world: roll.world }
}

pub type Roll {
  pub readonly world: World,
  pub readonly swing: Swing,
  pub readonly tick: Int = 0,
  pub readonly is_over: Bool = false,
}
  claim is_sea_outdoors(@world)

pub fn Roll.new(before: Picture, painted: Stroke, player: Player) -> Roll {
  var world = copy before.world
  stroke.paint(edit world, painted, player)
  to = balance.resting_angle(weight_of(world.cells), before.angle)
  swing = Swing { from: before.angle, to }

  // Sea that the stroke has shut in is caught water from the start.
  sea.wash(edit world, Waterline(swing, 0))
  Roll { world, swing }
}

pub fn Roll.at_rest(picture: Picture) -> Roll {
  Roll {
    world: picture.world,
    swing: Swing { from: picture.angle, to: picture.angle },
    is_over: true,
  }
}

pub fn Roll.advance(edit self) uses nothing {
  // Water never wears land away, or gets inside it.
  claim has_same_land(@world, old @world)
  claim @swing == old @swing
  claim if @is_over and not old @is_over { @world.spray.is_empty() }

  if @is_over { return }

  @tick += 1
  waterline = Waterline(@swing, @tick)
  ticks_at_rest = @tick - @swing.last_tick()
  if needs_wash(ticks_at_rest, waterline.speed) { sea.wash(edit @world, waterline) }
  has_flowed = pools.flow(edit @world, waterline.tilt)
  is_still = not has_flowed and @world.spray.is_empty()
  spray.fall(edit @world, waterline)

  @is_over = ticks_at_rest >= max_draining_ticks or (ticks_at_rest >= 0 and is_still)
  if @is_over {
    dry_off(edit @world)
    sea.wash(edit @world, waterline)
  }
}

// Washing is most of the work, so it's done less often while the turtle is barely moving.
fn needs_wash(ticks_at_rest: Int, speed: F64) -> Bool {
  ticks_at_rest <= 0 and (speed.abs() > 0.01 or ticks_at_rest % 4 == 0)
}

// Sends the last stray drops back to the sea, unless a closed loop holds them.
fn dry_off(edit world: World) {
  proved require is_sea_outdoors(world)
  claim has_same_land(world, old world)
  claim world.spray.is_empty()
  claim only_overflows(old world, world)

  outdoors = outdoor_cells(world)
  while world.spray.first() is some(drop) {
    invariant has_same_land(world, old world)
    invariant only_overflows(old world, world) and is_sea_outdoors(world)

    spec before = world
    proof loops.same_land_has_same_walls(world, old world)
    world.move_drop(0, last_fate(drop.cell, world, outdoors))
    proof loops.still_only_overflows(old world, before, world)
  }

  for index in pools.beads(world) {
    invariant has_same_land(world, old world) and world.spray.is_empty()
    invariant only_overflows(old world, world)

    if not outdoors.has(index) { continue }
    spec before = world
    proof loops.same_land_has_same_walls(world, old world)
    world.run_off(index)
    proof loops.still_only_overflows(old world, before, world)
  }
}

fn outdoor_cells(world: World) -> CellSet {
  claim are_outdoors(result, walls_of(world))

  free = CellSet.free_in(world)
  prove free.is_free_in(world)
  free.joined_to_the_edge()
}

spec fn are_outdoors(cells: CellSet, walls: [Bool]) -> Bool {
  every index in 0..cell_count {
    if cells.has(index) { is_outdoors(walls, index) }
  }
}

fn last_fate(cell: Int, world: World, outdoors: CellSet) -> Fate {
  proved require is_sea_outdoors(world) and are_outdoors(outdoors, walls_of(world))
  claim loops.respects_walls(world, cell, result)

  if grid.is_inner(cell) and not outdoors.has(cell) { return spray.landing_near(cell, world) }
  proof if loops.is_outermost(cell) { loops.the_edge_is_outdoors(walls_of(world), cell) }
  proof loops.outdoor_drops_may_sink(world, cell)
  :sinks
}
