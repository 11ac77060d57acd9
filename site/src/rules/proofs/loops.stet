part of loops

pub proof fn same_land_has_same_walls(a: World, b: World) {
  require has_same_land(a, b)
  claim walls_of(a) == walls_of(b)
}

pub proof fn a_cell_is_joined_to_itself(walls: [Bool], a: Int) { claim are_joined(walls, a, a) }

pub proof fn joins_add_up(walls: [Bool], a: Int, b: Int, c: Int) {
  require are_joined(walls, a, b) or are_joined(walls, b, a)
  require are_joined(walls, b, c)
  claim are_joined(walls, a, c)
}

proof fn a_step_stays_inside(walls: [Bool], inside: [Int], a: Int, b: Int) {
  require is_closed_loop(walls, inside) and share_a_side(a, b) and not is_wall(walls, b)
  claim if inside.has(a) { inside.has(b) }

  prove if inside.has(a) { is_shut_in(walls, inside, a) }
}

pub proof fn free_neighbors_are_joined(walls: [Bool], a: Int, b: Int) {
  require share_a_side(a, b) and not is_wall(walls, a) and not is_wall(walls, b)
  claim are_joined(walls, a, b)

  prove every inside: List<Int> {
    if is_closed_loop(walls, inside) { inside.has(a) == inside.has(b) }
  } by {
    a_step_stays_inside(walls, inside, a, b)
    a_step_stays_inside(walls, inside, b, a)
  }
}

pub proof fn the_edge_is_outdoors(walls: [Bool], index: Int) {
  require is_outermost(index)
  claim is_outdoors(walls, index)
}

pub proof fn a_way_joins_its_ends(world: World, from: Int, to: Int) {
  require world.has_way(from, to)
  claim are_joined(walls_of(world), from, to)

  walls = walls_of(world)
  if from == to {
    a_cell_is_joined_to_itself(walls, from)
  } else if share_a_side(from, to) {
    free_neighbors_are_joined(walls, from, to)
  } else if is_outermost(from) and is_outermost(to) {
    the_edge_is_outdoors(walls, from)
    the_edge_is_outdoors(walls, to)
  } else {
    round_a_corner(walls, from, from - side, to)
    round_a_corner(walls, from, from - 1, to)
    round_a_corner(walls, from, from + 1, to)
    round_a_corner(walls, from, from + side, to)
  }
}

proof fn round_a_corner(walls: [Bool], from: Int, via: Int, to: Int) {
  require share_a_side(from, via) and not is_wall(walls, from) and not is_wall(walls, to)
  claim if share_a_side(via, to) and not is_wall(walls, via) { are_joined(walls, from, to) }

  if share_a_side(via, to) and not is_wall(walls, via) {
    free_neighbors_are_joined(walls, from, via)
    free_neighbors_are_joined(walls, via, to)
    joins_add_up(walls, from, via, to)
  }
}

// How the count of a loop's pools changes when at most one cell does.
pub proof fn one_cell_changes(before: [Cell], after: [Cell], changed: Int) {
  require 0 <= changed < before.size and after.size == before.size
  require every index in 0..before.size { index == changed or after[index] == before[index] }
  claim every inside: List<Int> {
    pooled_in(after, inside) - Int(inside.has(changed) and after[changed] is :pool)
      == pooled_in(before, inside) - Int(inside.has(changed) and before[changed] is :pool)
  } by {
    count_differs_at(
      range_list(0, before.size),
      changed,
      index => inside.has(index) and after[index] is :pool,
      index => inside.has(index) and before[index] is :pool,
    )
  }
}

pub proof fn stays_watertight(a: World, b: World, c: World) {
  require is_watertight(a, b) and is_watertight(b, c)
  claim is_watertight(a, c)
}
