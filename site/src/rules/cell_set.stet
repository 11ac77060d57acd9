import ./grid { cell_count, side }
import ./loops { is_outdoors, walls_of }
import ./world { World }

part proofs/cell_set

// A set of the grid's cells. It has a byte for each, which in a browser is several times faster
// than a Bool.
pub type CellSet { marks: List<u8> } where marks.size == cell_count

pub fn CellSet.new() -> CellSet { CellSet { marks: List.filled(cell_count, u8(0)) } }

// The cells that aren't solid.
pub fn CellSet.free_in(world: World) -> CellSet {
  claim every index in 0..cell_count { result.has(index) == not world.cells[index].is_solid() }

  var free = CellSet()
  for index, cell in world.cells {
    if not cell.is_solid() { free.add(index) }
  }

  free
}

pub fn CellSet.has(self, index: Int) -> Bool { 0 <= index < cell_count and @marks[index] == 1 }

pub fn CellSet.has_any(self, indexes: [Int]) -> Bool { indexes.any(index => @has(index)) }
pub fn CellSet.has_all(self, indexes: [Int]) -> Bool { indexes.all(index => @has(index)) }

pub fn CellSet.add(edit self, index: Int) { @marks[index] = 1 }
pub fn CellSet.remove(edit self, index: Int) { @marks[index] = 0 }

pub fn CellSet.add_all(edit self, indexes: [Int]) {
  claim every index in 0..cell_count {
    @has(index) == ((old self).has(index) or indexes.has(index))
  }

  for added in indexes { @add(added) }
}

pub spec fn CellSet.is_free_in(self, world: World) -> Bool {
  every index in 0..cell_count {
    if @has(index) { not world.cells[index].is_solid() }
  }
}

// No land that leaves this set free can shut the member in.
pub spec fn CellSet.leads_outdoors(self, member: Int) -> Bool {
  opaque

  every world: World {
    if @is_free_in(world) { is_outdoors(walls_of(world), member) }
  }
}

// The part of the set that can be reached from the grid's edge without leaving it. Land never gets
// to the edge, so a sea that touches the edge also has one of the corners.
pub fn CellSet.joined_to_the_edge(self) -> CellSet {
  claim every index in 0..cell_count {
    if result.has(index) { @has(index) and @leads_outdoors(index) }
  }

  proof the_edge_leads_outdoors(self)
  var joined = CellSet(), waiting: List<Int> = [0, side - 1, cell_count - side, cell_count - 1]
  while waiting.pop() is some(start) {
    invariant every index in waiting {
      if @has(index) { @leads_outdoors(index) }
    }

    invariant every index in 0..cell_count {
      if joined.has(index) { @has(index) and @leads_outdoors(index) }
    }

    if joined.has(start) or not @has(start) { continue }
    (first, last) = @run_through(start)
    proof the_next_rows_lead_outdoors(self, first, last)
    joined.marks[first..=last].fill(1)
    @add_run_starts(first - side, last - side, edit waiting)
    @add_run_starts(first + side, last + side, edit waiting)
  }

  joined
}

// The ends of the unbroken run of members that has this one, within its row.
fn CellSet.run_through(self, member: Int) -> (Int, Int) {
  proved require @has(member) and @leads_outdoors(member)
  claim @is_outdoor_run(result.0, result.1)

  row_start = member - member % side
  var first = member, last = member

  // The run grows by one neighbor at a time, so all of it leads outdoors.
  while first > row_start and @has(first - 1) {
    invariant @is_outdoor_run(first, last)

    proof a_neighbor_leads_outdoors(self, first, first - 1)
    first -= 1
  }

  while last < row_start + side - 1 and @has(last + 1) {
    invariant @is_outdoor_run(first, last)

    proof a_neighbor_leads_outdoors(self, last, last + 1)
    last += 1
  }

  (first, last)
}

fn CellSet.add_run_starts(self, first: Int, last: Int, edit starts: List<Int>) {
  claim every index in starts { (old starts).has(index) or first <= index <= last }

  var was_member = false
  for index in first..=last {
    is_member = @has(index)
    if is_member and not was_member { starts.push(index) }
    was_member = is_member
  }
}
