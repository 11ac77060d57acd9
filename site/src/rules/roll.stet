// All that follows a stroke: the turtle swings, the sea washes, and the water finds its level.
// There's no clock and no chance here, so the same stroke on the same picture gives the same roll.
import ./angle { Angle }
import ./balance { hangs_lowest, water_weighs_nothing, weight_of }
import ./cell_set { CellSet }
import ./grid { cell_count }
import ./loops {
  drops_in, is_closed_loop, is_outdoors, is_sea_outdoors, only_overflows, pooled_in, walls_of,
}
import ./pools
import ./sea { Waterline }
import ./spray
import ./stroke { Stroke, any_covers, is_painted }
import ./swing { Swing, ticks_per_second }
import ./world { Fate, Player, World, has_same_land }

part proofs/roll

// Water that's still on the move this long after the swing is left where it is.
const max_draining_ticks = 6 * ticks_per_second

// The turtle at rest, with all that it carries.
pub type Picture { pub readonly world: World, pub readonly angle: Angle }
  claim @world.spray.is_empty()
  claim is_sea_outdoors(@world)
  // This is on the type, so it holds for every picture on every sheet.
  claim hangs_lowest(@world, @angle)

pub fn Picture.new() -> Picture {
  var world = World()
  sea.wash(edit world, Waterline(Swing { from: 0, to: 0 }, 0))
  proof balance.a_bare_turtle_is_balanced(world, 0)
  Picture { world, angle: 0 }
}

// At some tick of the swing, one of these cells is under the waves.
spec fn is_dipped(inside: [Int], swing: Swing) -> Bool {
  opaque

  any tick: Int {
    any index in inside { Waterline(swing, tick).is_over(index) }
  }
}

// A closed loop keeps its water, and gets no more unless it's been in the sea.
pub spec fn loops_keep_their_water(before: Picture, after: Picture) -> Bool {
  every inside: List<Int> {
    (had, has) = (pooled_in(before.world.cells, inside), pooled_in(after.world.cells, inside))
    if is_closed_loop(walls_of(after.world), inside) {
      has >= had
        and (has == had
          or has_sea(before.world, inside)
          or is_dipped(inside, Swing { from: before.angle, to: after.angle }))
    }
  }
}

spec fn has_sea(world: World, inside: [Int]) -> Bool {
  any index in 0..cell_count { inside.has(index) and world.cells[index] is :sea }
}

// The rule for two moments of a roll, when some of a loop's drops may be in the air.
spec fn loops_keep_their_drops(before: World, swing: Swing, after: World) -> Bool {
  opaque

  walls_of(after) == walls_of(before) and every inside: List<Int> {
    if is_closed_loop(walls_of(before), inside) {
      loops.keeps_all_that_fit(before, after, inside)
        and (drops_in(after, inside) <= drops_in(before, inside) or is_dipped(inside, swing))
    }
  }
}

pub fn Picture.after(self, painted: [Stroke], player: Player) -> Picture {
  // The new land is added, and nobody loses any that they had.
  claim is_painted(@world, painted, player, result.world)
  claim loops_keep_their_water(self, result)
  claim identical(result, Roll(self, painted, player).outcome())

  roll = Roll(self, painted, player)
  spec start = roll
  outcome = roll.outcome()
  proof a_whole_roll_keeps_water(self, start.world, start.swing, outcome)
  outcome
}

// These cells are now bare, and all else is as it was.
pub spec fn is_blotted(before: Picture, cells: [Int], after: Picture) -> Bool {
  after.angle == before.angle and every index in 0..cell_count {
    after.world.cells[index] == if cells.has(index) { :air } else { before.world.cells[index] }
  }
}

// Sends these cells' drops back to the sea. Nothing flows into the gap until the next roll.
pub fn Picture.blotted(self, cells: [Int]) -> Picture {
  proved require every index in cells { @world.at(index) is :pool }
  claim is_blotted(self, cells, result)

  var world = copy @world
  for at, emptied in cells {
    invariant every index in 0..cell_count {
      world.cells[index] == if cells[..at].has(index) { :air } else { @world.cells[index] }
    }

    world.fill(emptied, :air)
  }

  proof water_weighs_nothing(world, @world)
  Picture { world, angle: @angle }
}

pub type Roll {
  pub readonly world: World,
  pub readonly swing: Swing,
  pub readonly tick: Int = 0,
  pub readonly is_over: Bool = false,
}
  claim hangs_lowest(@world, @swing.to)
  claim if @is_over { @world.spray.is_empty() }
  claim is_sea_outdoors(@world)

// The strokes all become land at once.
pub fn Roll.new(before: Picture, painted: [Stroke], player: Player) -> Roll {
  claim is_painted(before.world, painted, player, result.world)
  claim result.swing.from == before.angle
  claim starts_with_its_water(before.world, result.swing, result.world)

  var world = stroke.painted_on(before.world, painted, player)
  spec inked = world
  to = balance.resting_angle(weight_of(world.cells), before.angle)
  swing = Swing { from: before.angle, to }

  // Sea that the stroke has shut in is caught water from the start.
  waterline = Waterline(swing, 0)
  sea.wash(edit world, waterline)
  proof water_weighs_nothing(world, inked)
  proof painting_spills_nothing(before.world, inked, swing, waterline, world)
  Roll { world, swing }
}

pub fn Roll.at_rest(picture: Picture) -> Roll {
  Roll {
    world: picture.world,
    swing: Swing { from: picture.angle, to: picture.angle },
    is_over: true,
  }
}

// The picture that's left once the roll has been advanced to its end.
pub fn Roll.outcome(take self) -> Picture {
  claim has_same_land(result.world, (old self).world) and result.angle == (old self).swing.to
  claim loops_keep_their_drops((old self).world, (old self).swing, result.world)

  var roll = self
  while not roll.is_over { roll.advance() }

  Picture { angle: roll.swing.to, world: roll.world }
}

pub fn Roll.advance(edit self) uses nothing {
  // Water never wears land away, or gets inside it.
  claim has_same_land(@world, old @world)
  claim @swing == old @swing
  claim loops_keep_their_drops(old @world, @swing, @world)

  // Only `fill` can take a drop from the sea, so any blue has to be caught in a wash.
  claim never uses World.fill except [sea.wash]

  if @is_over { return }

  @tick += 1
  waterline = Waterline(@swing, @tick)
  proof a_tick_is_part_of_its_swing(@swing, @tick, waterline)
  ticks_at_rest = @tick - @swing.last_tick()
  if needs_wash(ticks_at_rest, waterline.speed) {
    sea.wash(edit @world, waterline)
    proof a_wash_keeps_drops(old @world, old @world, @world, @swing, waterline)
  }

  // Each stage keeps the loops' drops, and the step after it adds that to the tick's account.
  spec washed = @world
  has_flowed = pools.flow(edit @world, waterline.tilt)
  spec flowed = @world
  is_still = not has_flowed and @world.spray.is_empty()
  proof moving_keeps_drops(old @world, washed, flowed, @swing)
  spray.fall(edit @world, waterline)
  proof moving_keeps_drops(old @world, flowed, @world, @swing)

  @is_over = ticks_at_rest >= max_draining_ticks or (ticks_at_rest >= 0 and is_still)
  if @is_over {
    spec fallen = @world
    dry_off(edit @world)
    spec dried = @world
    proof moving_keeps_drops(old @world, fallen, dried, @swing)
    sea.wash(edit @world, waterline)
    proof a_wash_keeps_drops(old @world, dried, @world, @swing, waterline)
  }

  proof water_weighs_nothing(@world, old @world)
}

// Washing is most of the work, so it's done less often while the turtle is barely moving.
fn needs_wash(ticks_at_rest: Int, speed: F64) -> Bool {
  ticks_at_rest <= 0 and (speed.abs() > 0.01 or ticks_at_rest % 4 == 0)
}

// Sends the last stray drops back to the sea, unless a closed loop holds them.
fn dry_off(edit world: World) {
  proved require is_sea_outdoors(world)
  claim has_same_land(world, old world)
  claim world.spray.is_empty()
  claim world.sea >= old world.sea
  claim only_overflows(old world, world)

  outdoors = outdoor_cells(world)
  while world.spray.first() is some(drop) {
    invariant only_overflows(old world, world) and is_sea_outdoors(world)

    proof loops.same_land_has_same_walls(world, old world)
    world.move_drop(0, last_fate(drop.cell, world, outdoors))
  }

  for index in pools.beads(world) {
    invariant has_same_land(world, old world) and world.spray.is_empty()

    if not outdoors.has(index) { continue }
    world.run_off(index)
  }
}

pub fn outdoor_cells(world: World) -> CellSet {
  claim are_outdoors(result, walls_of(world))

  free = CellSet.free_in(world)
  free.joined_to_the_edge()
}

spec fn are_outdoors(cells: CellSet, walls: [Bool]) -> Bool {
  every index in 0..cell_count {
    if cells.has(index) { is_outdoors(walls, index) }
  }
}

fn last_fate(cell: Int, world: World, outdoors: CellSet) -> Fate {
  proved require is_sea_outdoors(world) and are_outdoors(outdoors, walls_of(world))
  claim loops.respects_walls(world, cell, result)

  if grid.is_inner(cell) and not outdoors.has(cell) { return spray.landing_near(cell, world) }
  :sinks
}
