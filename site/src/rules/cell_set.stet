import ./grid { cell_count, side }
import ./world { World }

// A set of the grid's cells. It has a byte for each, which in a browser is several times faster
// than a Bool.
pub type CellSet { marks: List<u8> } where marks.size == cell_count

pub fn CellSet.new() -> CellSet { CellSet { marks: List.filled(cell_count, u8(0)) } }

// The cells that aren't solid.
pub fn CellSet.free_in(world: World) -> CellSet {
  var free = CellSet()
  for index, cell in world.cells {
    if not cell.is_solid() { free.add(index) }
  }

  free
}

pub fn CellSet.has(self, index: Int) -> Bool { 0 <= index < cell_count and @marks[index] == 1 }

pub fn CellSet.has_any(self, indexes: [Int]) -> Bool { indexes.any(index => @has(index)) }

pub fn CellSet.add(edit self, index: Int) { @marks[index] = 1 }
pub fn CellSet.remove(edit self, index: Int) { @marks[index] = 0 }

pub fn CellSet.add_all(edit self, indexes: [Int]) {
  claim every index in 0..cell_count {
    @has(index) == ((old self).has(index) or indexes.has(index))
  }

  for at, added in indexes {
    invariant every index in 0..cell_count {
      @has(index) == ((old self).has(index) or indexes[..at].has(index))
    }

    @add(added)
  }
}

// The part of the set that can be reached from the grid's edge without leaving it. Land never gets
// to the edge, so a sea that touches the edge also has one of the corners.
pub fn CellSet.joined_to_the_edge(self) -> CellSet {
  var joined = CellSet(), waiting: List<Int> = [0, side - 1, cell_count - side, cell_count - 1]
  while waiting.pop() is some(start) {
    if joined.has(start) or not @has(start) { continue }
    (first, last) = @run_through(start)
    joined.marks[first..=last].fill(1)
    @add_run_starts(first - side, last - side, edit waiting)
    @add_run_starts(first + side, last + side, edit waiting)
  }

  joined
}

// The ends of the unbroken run of members that has this one, within its row.
fn CellSet.run_through(self, member: Int) -> (Int, Int) {
  row_start = member - member % side
  var first = member, last = member
  while first > row_start and @has(first - 1) { first -= 1 }
  while last < row_start + side - 1 and @has(last + 1) { last += 1 }
  (first, last)
}

fn CellSet.add_run_starts(self, first: Int, last: Int, edit starts: List<Int>) {
  var was_member = false
  for index in first..=last {
    is_member = @has(index)
    if is_member and not was_member { starts.push(index) }
    was_member = is_member
  }
}
