// Where the land is, and where each drop of water is. Only the functions here can change a World,
// and each of them moves water from one place to another, so no other code can make or lose a drop.
import ./grid { cell_count }
import ./loops { are_joined, is_watertight, only_overflows, respects_walls, walls_of }
import ./vector { Vector }

pub const all_water = 100_000

// All land is pink. In a match, the second player's is striped.
pub type Player = solid | striped

pub fn Player.rival(self) -> Player {
  if self == :solid { :striped } else { :solid }
}

// A `:pool` holds one drop. A `:sea` only marks where the open sea is, whose drops are counted
// together.
pub type Cell = air | sea | pool | shell | land(Player)

pub fn Cell.is_solid(self) -> Bool { self is :shell | :land(_) }

// A drop in the air. Its place is on the grid, and its velocity is as the viewer sees it.
// `cell` is the one that has its place, which the proofs can follow without working out floats.
pub data Drop { place: Vector, cell: Int, velocity: Vector }

// What becomes of a drop in the air.
pub type Fate = flies(Drop) | lands(index: Int) | sinks

pub type World {
  pub readonly cells: List<Cell>,
  pub readonly sea: Int,
  pub readonly spray: List<Drop>,
}
  claim @cells.size == cell_count
  // The amount of water never changes.
  claim @sea + @cells.count(cell => cell is :pool) + @spray.size == all_water
  // The sea can't make up the total by going into debt.
  claim @sea >= 0

pub fn World.new() -> World {
  claim result.sea == all_water
  claim every cell in result.cells { cell is :air | :shell }

  cells = List.filled_by(cell_count, index => bare_cell(index))
  World { cells, sea: all_water, spray: [] }
}

fn bare_cell(index: Int) -> Cell {
  if grid.middle_of(index).is_on_shell() { :shell } else { :air }
}

// Past the grid's edge, there's only the sea.
pub fn World.at(self, index: Int) -> Cell {
  if 0 <= index < cell_count { @cells[index] } else { :sea }
}

// Whether water can get from a cell to one that touches it. It only crosses the sides of cells, so
// two cells of land that meet at a corner are a wall.
pub fn World.has_way(self, from: Int, to: Int) -> Bool {
  if @at(from).is_solid() or @at(to).is_solid() { return false }
  if from == to or grid.are_beside(from, to) { return true }
  if not grid.is_inner(from) and not grid.is_inner(to) { return true }
  grid.side_steps.any(step => not @at(from + step).is_solid() and grid.are_beside(from + step, to))
}

pub spec fn has_same_land(a: World, b: World) -> Bool {
  every index in 0..cell_count {
    if a.cells[index].is_solid() or b.cells[index].is_solid() { a.cells[index] == b.cells[index] }
  }
}

// Puts something in a cell, unless it's solid. A pool's drop comes from the sea, and a drop that
// was in the cell goes back there.
pub fn World.fill(edit self, index: Int, cell: Cell) {
  require 0 <= index < cell_count
  claim if not cell.is_solid() { has_same_land(self, old self) }

  if @cells[index].is_solid() or (cell is :pool and @sea == 0) { return }
  if @cells[index] is :pool { @sea += 1 }
  if cell is :pool { @sea -= 1 }
  @cells[index] = cell
}

// Gives a pool's drop back to the sea.
pub fn World.run_off(edit self, from: Int) {
  require @at(from) is :pool
  proved require loops.is_outdoors(walls_of(self), from)
  claim has_same_land(self, old self)
  claim only_overflows(old self, self)

  @cells[from] = :air
  @sea += 1
}

// Moves a pool's drop to an empty cell.
pub fn World.shift(edit self, from: Int, to: Int) {
  require @at(from) is :pool and @at(to) is :air
  proved require are_joined(walls_of(self), from, to)
  claim @sea == old @sea
  claim has_same_land(self, old self)
  claim is_watertight(old self, self)

  @cells[from] = :air
  proof loops.one_cell_changes(old @cells, @cells, from)
  spec lifted = @cells
  @cells[to] = :pool
  proof loops.one_cell_changes(lifted, @cells, to)
}

// Throws a pool's drop into the air.
pub fn World.spill(edit self, from: Int, drop: Drop) {
  require @at(from) is :pool
  proved require are_joined(walls_of(self), from, drop.cell)
  claim @sea == old @sea
  claim has_same_land(self, old self)
  claim is_watertight(old self, self)

  @cells[from] = :air
  @spray.push(drop)
  proof loops.one_cell_changes(old @cells, @cells, from)
}

// If the drop leaves the air, the last one in the spray takes its number.
pub fn World.move_drop(edit self, number: Int, fate: Fate) {
  require 0 <= number < @spray.size
  require if fate is :lands(index) { @at(index) is :air } else { true }
  proved require respects_walls(self, @spray[number].cell, fate)
  claim has_same_land(self, old self)
  claim only_overflows(old self, self)

  match fate {
    :flies(drop) => @spray[number] = drop
    :lands(index) => {
      @spray.swap_remove(number)
      @cells[index] = :pool
      proof loops.one_cell_changes(old @cells, @cells, index)
    }
    :sinks => {
      @spray.swap_remove(number)
      @sea += 1
    }
  }
}
