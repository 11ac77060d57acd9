part of roll

// Whatever is under this waterline counts as dipped by the swing.
spec fn is_part_of(waterline: Waterline, swing: Swing) -> Bool {
  opaque

  every inside: List<Int> {
    is_dipped(inside, swing) or every index in inside { not waterline.is_over(index) }
  }
}

proof fn a_tick_is_part_of_its_swing(swing: Swing, tick: Int, waterline: Waterline) {
  require Int.min_value() <= tick <= Int.max_value()
    and identical(waterline, Waterline(swing, tick))
  claim is_part_of(waterline, swing)
}

proof fn moving_keeps_drops(start: World, before: World, after: World, swing: Swing) {
  require loops_keep_their_drops(start, swing, before) and is_sea_outdoors(before)
  require loops.is_watertight(before, after) or only_overflows(before, after)
  claim loops_keep_their_drops(start, swing, after) and is_sea_outdoors(after)
}

proof fn a_wash_keeps_drops(
  start: World,
  before: World,
  after: World,
  swing: Swing,
  waterline: Waterline,
) {
  require loops_keep_their_drops(start, swing, before) and is_sea_outdoors(before)
  require sea.is_washed(before, waterline, after) and is_part_of(waterline, swing)
  require has_same_land(after, before)
  claim loops_keep_their_drops(start, swing, after)

  prove every inside: List<Int> {
    if is_closed_loop(walls_of(before), inside) {
      drops_in(after, inside) >= drops_in(before, inside)
        and (drops_in(after, inside) == drops_in(before, inside) or is_dipped(inside, swing))
    }
  } by {
    a_wash_only_adds(before, after, swing, waterline, inside)
  }
}

spec fn is_topped_up(before: World, swing: Swing, after: World, inside: [Int]) -> Bool {
  (had, has) = (pooled_in(before.cells, inside), pooled_in(after.cells, inside))
  has >= had and (has == had or has_sea(before, inside) or is_dipped(inside, swing))
}

proof fn a_wash_only_adds(
  before: World,
  after: World,
  swing: Swing,
  waterline: Waterline,
  inside: List<Int>,
) {
  require sea.is_washed(before, waterline, after) and is_part_of(waterline, swing)
  require is_closed_loop(walls_of(before), inside)
  claim is_topped_up(before, swing, after, inside)

  loops.no_pool_goes(before, after, inside)
  if not has_sea(before, inside) and not is_dipped(inside, swing) {
    loops.no_pool_goes(after, before, inside)
  }
}

// What `Roll.new` does to the loops that there are once the stroke is painted.
spec fn starts_with_its_water(before: World, swing: Swing, start: World) -> Bool {
  opaque

  start.spray.is_empty() and every inside: List<Int> {
    if is_closed_loop(walls_of(start), inside) { is_topped_up(before, swing, start, inside) }
  }
}

proof fn painting_spills_nothing(
  before: World,
  inked: World,
  swing: Swing,
  waterline: Waterline,
  start: World,
) {
  require every index in 0..cell_count {
    inked.cells[index] == before.cells[index] or inked.cells[index].is_solid()
  }

  require sea.is_washed(inked, waterline, start) and identical(waterline, Waterline(swing, 0))
  require has_same_land(start, inked) and inked.spray.is_empty()
  claim starts_with_its_water(before, swing, start)

  prove every inside: List<Int> {
    if is_closed_loop(walls_of(start), inside) { is_topped_up(before, swing, start, inside) }
  } by {
    a_wash_only_adds(inked, start, swing, waterline, inside)
    loops.no_pool_goes(before, inked, inside)
    loops.no_pool_goes(inked, before, inside)
  }
}

proof fn a_whole_roll_keeps_water(before: Picture, start: World, swing: Swing, after: Picture) {
  require starts_with_its_water(before.world, swing, start)
  require loops_keep_their_drops(start, swing, after.world)
  require swing == Swing { from: before.angle, to: after.angle }
  claim loops_keep_their_water(before, after)

  prove every inside: List<Int> { pooled_in(start.cells, inside) <= loops.room_in(inside) }
}

// The same ink always causes the same roll, whatever its order, and however it's split into
// strokes.
pub proof fn only_the_cells_matter(
  before: Picture,
  one: [Stroke],
  other: [Stroke],
  player: Player,
) {
  require every index in 0..cell_count {
    before.world.cells[index].is_solid() or any_covers(one, index) == any_covers(other, index)
  }

  claim if Roll(before, one, player) returns first and Roll(before, other, player) returns second {
    identical(first, second)
  }

  prove if stroke.painted_on(before.world, one, player) returns first
      and stroke.painted_on(before.world, other, player) returns second {
    (every index in 0..cell_count { first.cells[index] == second.cells[index] })
      and identical(first.cells, second.cells)
      and identical(first, second)
  }
}
