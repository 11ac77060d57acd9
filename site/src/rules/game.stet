// The sheet that's being painted, with its earlier and later versions. A sheet has the turtle's
// angle, all the land and the place of every drop, so bringing one back restores them all.
import ./sheet { Mode, Sheet }

// The last item of each list is the nearest to the present.
pub type Game { pub readonly sheet: Sheet, past: List<Sheet> = [], future: List<Sheet> = [] }

pub fn Game.new(mode: Mode) -> Game { Game { sheet: Sheet(mode) } }

pub fn Game.can_undo(self) -> Bool { not @past.is_empty() }
pub fn Game.can_redo(self) -> Bool { not @future.is_empty() }

pub fn Game.go_on_to(edit self, take next: Sheet) {
  claim identical(@sheet, next)
  claim identical(@past, old @past + [old @sheet])
  claim @future.is_empty()

  @past.push(replace(edit @sheet, next))
  @future.clear()
}

pub fn Game.undo(edit self) {
  claim if old @can_undo() {
    identical(@past + [@sheet], old @past) and identical(@future, old @future + [old @sheet])
  } else {
    identical(self, old self)
  }

  if @past.pop() is some(earlier) { @future.push(replace(edit @sheet, earlier)) }
}

pub fn Game.redo(edit self) {
  claim if old @can_redo() {
    identical(@future + [@sheet], old @future) and identical(@past, old @past + [old @sheet])
  } else {
    identical(self, old self)
  }

  if @future.pop() is some(later) { @past.push(replace(edit @sheet, later)) }
}
