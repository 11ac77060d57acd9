// What the claims mean by a closed loop, and by keeping its water. None of this runs, and it
// doesn't depend on how the code finds the open sea.
import ./grid { cell_count, side }
import ./world { Cell, Drop, Fate, World, has_same_land }

part proofs/loops

// For each cell, whether it's land or shell.
pub spec fn walls_of(world: World) -> [Bool] { world.cells.map(cell => cell.is_solid()) }

// `inside` is all the cells of one room that has walls on every side.
pub spec fn is_closed_loop(walls: [Bool], inside: [Int]) -> Bool {
  opaque

  is_one_piece(inside) and every index in inside { is_shut_in(walls, inside, index) }
}

spec fn is_one_piece(inside: [Int]) -> Bool {
  every later in 1..inside.size {
    any earlier in 0..later { share_a_side(inside[earlier], inside[later]) }
  }
}

spec fn is_shut_in(walls: [Bool], inside: [Int], index: Int) -> Bool {
  not is_outermost(index)
    and not is_wall(walls, index)
    and (inside.has(index - side) or is_wall(walls, index - side))
    and (inside.has(index - 1) or is_wall(walls, index - 1))
    and (inside.has(index + 1) or is_wall(walls, index + 1))
    and (inside.has(index + side) or is_wall(walls, index + side))
}

pub spec fn share_a_side(a: Int, b: Int) -> Bool {
  b == a - side or b == a - 1 or b == a + 1 or b == a + side
}

// On the grid's edge, or past it.
pub spec fn is_outermost(index: Int) -> Bool {
  index < side or index >= cell_count - side or index % side == 0 or index % side == side - 1
}

pub spec fn is_wall(walls: [Bool], index: Int) -> Bool { 0 <= index < walls.size and walls[index] }

// No closed loop has one of these cells without the other.
pub spec fn are_joined(walls: [Bool], a: Int, b: Int) -> Bool {
  opaque

  every inside: List<Int> {
    if is_closed_loop(walls, inside) { inside.has(a) == inside.has(b) }
  }
}

// The cell is in no closed loop.
pub spec fn is_outdoors(walls: [Bool], index: Int) -> Bool {
  opaque

  every inside: List<Int> {
    if is_closed_loop(walls, inside) { not inside.has(index) }
  }
}

pub spec fn pooled_in(cells: [Cell], inside: [Int]) -> Int {
  opaque

  range_list(0, cells.size).count(index => inside.has(index) and cells[index] is :pool)
}

pub spec fn falling_in(spray: [Drop], inside: [Int]) -> Int {
  spray.count(drop => inside.has(drop.cell))
}

pub spec fn drops_in(world: World, inside: [Int]) -> Int {
  pooled_in(world.cells, inside) + falling_in(world.spray, inside)
}

pub spec fn room_in(inside: [Int]) -> Int {
  opaque

  range_list(0, cell_count).count(index => inside.has(index))
}

// If the cell is in a closed loop, that has no room for another drop.
pub spec fn is_outdoors_or_full(world: World, index: Int) -> Bool {
  opaque

  every inside: List<Int> {
    if is_closed_loop(walls_of(world), inside) and inside.has(index) {
      pooled_in(world.cells, inside) == room_in(inside)
    }
  }
}

pub spec fn is_sea_outdoors(world: World) -> Bool {
  every index in 0..cell_count {
    if world.cells[index] is :sea { is_outdoors(walls_of(world), index) }
  }
}

pub spec fn has_same_walls_and_sea(a: World, b: World) -> Bool {
  walls_of(a) == walls_of(b)
    and every index in 0..cell_count { (a.cells[index] is :sea) == (b.cells[index] is :sea) }
}

// Each closed loop has just as many drops as it had.
pub spec fn is_watertight(before: World, after: World) -> Bool {
  opaque

  has_same_walls_and_sea(before, after) and every inside: List<Int> {
    if is_closed_loop(walls_of(before), inside) {
      drops_in(after, inside) == drops_in(before, inside)
    }
  }
}

// The sea can fill a loop while some of its drops are in the air, and then those don't fit.
pub spec fn keeps_all_that_fit(before: World, after: World, inside: [Int]) -> Bool {
  drops_in(after, inside) >= min(drops_in(before, inside), room_in(inside))
}

// No closed loop has gained a drop, or lost one that it had room for.
pub spec fn only_overflows(before: World, after: World) -> Bool {
  opaque

  has_same_walls_and_sea(before, after) and every inside: List<Int> {
    if is_closed_loop(walls_of(before), inside) {
      keeps_all_that_fit(before, after, inside)
        and drops_in(after, inside) <= drops_in(before, inside)
    }
  }
}

// A drop that's in this cell gets through no wall by meeting this fate.
pub spec fn respects_walls(world: World, from: Int, fate: Fate) -> Bool {
  match fate {
    :flies(drop) => are_joined(walls_of(world), from, drop.cell)
    :lands(index) => are_joined(walls_of(world), from, index)
    :sinks => is_outdoors_or_full(world, from)
  }
}
