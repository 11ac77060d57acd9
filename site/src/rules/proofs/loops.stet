part of loops

pub proof fn same_land_has_same_walls(a: World, b: World) {
  require has_same_land(a, b)
  claim walls_of(a) == walls_of(b)
}

pub proof fn a_cell_is_joined_to_itself(walls: [Bool], a: Int) { claim are_joined(walls, a, a) }

pub proof fn joins_add_up(walls: [Bool], a: Int, b: Int, c: Int) {
  require are_joined(walls, a, b) or are_joined(walls, b, a)
  require are_joined(walls, b, c)
  claim are_joined(walls, a, c)
}

pub proof fn free_neighbors_are_joined(walls: [Bool], a: Int, b: Int) {
  require share_a_side(a, b) and not is_wall(walls, a) and not is_wall(walls, b)
  claim are_joined(walls, a, b)
}

pub proof fn joins_spread(walls: [Bool], start: Int, reached: Int) {
  require are_joined(walls, start, reached) and not is_wall(walls, reached)
  claim every next: Int {
    if share_a_side(reached, next) and not is_wall(walls, next) { are_joined(walls, start, next) }
  }
}

pub proof fn joined_to_the_outdoors(walls: [Bool], a: Int, b: Int) {
  require is_outdoors(walls, a) and are_joined(walls, a, b)
  claim is_outdoors(walls, b)
}

pub proof fn the_edge_is_outdoors(walls: [Bool], index: Int) {
  require is_outermost(index)
  claim is_outdoors(walls, index)
}

pub proof fn a_way_joins_its_ends(world: World, from: Int, to: Int) {
  require world.has_way(from, to)
  claim are_joined(walls_of(world), from, to)
}

// How the count of a loop's pools changes when at most one cell does.
pub proof fn one_cell_changes(before: [Cell], after: [Cell], changed: Int) {
  require 0 <= changed < before.size and after.size == before.size
  require every index in 0..before.size { index == changed or after[index] == before[index] }
  claim every inside: List<Int> {
    pooled_in(after, inside) - Int(inside.has(changed) and after[changed] is :pool)
      == pooled_in(before, inside) - Int(inside.has(changed) and before[changed] is :pool)
  } by {
    count_differs_at(
      range_list(0, before.size),
      changed,
      index => inside.has(index) and after[index] is :pool,
      index => inside.has(index) and before[index] is :pool,
    )
  }
}

pub proof fn stays_watertight(a: World, b: World, c: World) {
  require is_watertight(a, b) and is_watertight(b, c)
  claim is_watertight(a, c)
}

pub proof fn still_only_overflows(a: World, b: World, c: World) {
  require only_overflows(a, b) and only_overflows(b, c)
  claim only_overflows(a, c)
  claim if is_sea_outdoors(a) { is_sea_outdoors(c) }
}

pub proof fn outdoor_drops_may_sink(world: World, index: Int) {
  require is_outdoors(walls_of(world), index)
  claim is_outdoors_or_full(world, index)
}

pub proof fn drops_that_reach_the_sea_may_sink(world: World, from: Int, to: Int) {
  require is_sea_outdoors(world) and are_joined(walls_of(world), from, to)
  require not (0 <= to < cell_count) or world.cells[to] is :sea
  claim is_outdoors_or_full(world, from)
}

// A search for room has finished with this cell, and found none there.
pub spec fn is_searched(world: World, seen: Set<Int>, index: Int) -> Bool {
  0 <= index < cell_count
    and (world.cells[index].is_solid()
      or (world.cells[index] is :pool
        and seen.has(index - side)
        and seen.has(index - 1)
        and seen.has(index + 1)
        and seen.has(index + side)))
}

// The loop is in one piece, so a search that has one of its cells has spread to them all.
proof fn a_search_covers_its_loop(world: World, seen: Set<Int>, inside: List<Int>, count: Int) {
  require is_closed_loop(walls_of(world), inside) and 0 <= count <= inside.size
  require every index in seen { is_searched(world, seen, index) }
  decreases count
  claim every at in 0..count {
    0 <= inside[at] < cell_count
      and 0 <= inside[0] < cell_count
      and seen.has(inside[at]) == seen.has(inside[0])
  }

  if count > 0 {
    a_search_covers_its_loop(world, seen, inside, count - 1)
    last = inside[count - 1]
    prove every at in 0..count - 1 {
      if share_a_side(inside[at], last) { seen.has(inside[at]) == seen.has(last) }
    }
  }
}

pub proof fn a_vain_search_means_full(world: World, seen: Set<Int>, start: Int) {
  require 0 <= start < cell_count and seen.has(start)
  require every index in seen { is_searched(world, seen, index) }
  claim is_outdoors_or_full(world, start)

  prove every inside: List<Int> {
    if is_closed_loop(walls_of(world), inside) and inside.has(start) {
      pooled_in(world.cells, inside) == room_in(inside)
    }
  } by {
    a_search_covers_its_loop(world, seen, inside, inside.size)
    all_pool_is_full(world, inside)
  }
}

pub proof fn all_pool_is_full(world: World, inside: [Int]) {
  require every index in 0..cell_count {
    if inside.has(index) { world.cells[index] is :pool }
  }

  claim pooled_in(world.cells, inside) == room_in(inside)
}

pub proof fn no_pool_goes(before: World, after: World, inside: [Int]) {
  require every index in 0..cell_count {
    if inside.has(index) and before.cells[index] is :pool { after.cells[index] is :pool }
  }

  claim pooled_in(after.cells, inside) >= pooled_in(before.cells, inside)
}

pub proof fn pools_fit(world: World, inside: [Int]) {
  claim pooled_in(world.cells, inside) <= room_in(inside)
}

pub proof fn a_loop_has_no_land(world: World, inside: [Int]) {
  require is_closed_loop(walls_of(world), inside)
  claim every index in 0..cell_count {
    if inside.has(index) { not world.cells[index].is_solid() }
  }
}
