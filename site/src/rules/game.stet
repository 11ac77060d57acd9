// The sheet that's being painted, with its earlier and later versions. A sheet has the turtle's
// angle, all the land and the place of every drop, so bringing one back restores them all.
import ./recipe { Recipe }
import ./sheet { Sheet }
import ./stroke { Stroke }

// A saved picture begins as a bare sheet, with all its strokes still to be repainted.
data Version { sheet: Sheet, unpainted: List<Stroke> = [] }

fn Version.new(saved: Recipe) -> Version {
  Version { sheet: Sheet(saved.mode), unpainted: saved.strokes }
}

// The last item of `past` and of `future` is the nearest to the present.
pub type Game {
  pub readonly sheet: Sheet,
  unpainted: List<Stroke>,
  past: List<Version>,
  future: List<Version> = [],
}

// An earlier picture isn't repainted until Undo gets to it.
pub fn Game.new(earlier: [Recipe], current: Recipe) -> Game {
  past = earlier.map(saved => Version(saved))
  Game { sheet: Sheet(current.mode), unpainted: current.strokes, past }
}

pub fn Game.can_undo(self) -> Bool { not @past.is_empty() }
pub fn Game.can_redo(self) -> Bool { not @future.is_empty() }
pub fn Game.is_repainting(self) -> Bool { not @unpainted.is_empty() }

spec fn Game.present(self) -> Version { Version { sheet: @sheet, unpainted: @unpainted } }

// Returns the version that was the present.
fn Game.swap_in(edit self, take next: Version) -> Version {
  Version { sheet, unpainted } = take next
  Version { sheet: replace(edit @sheet, sheet), unpainted: replace(edit @unpainted, unpainted) }
}

pub fn Game.go_on_to(edit self, take next: Sheet) {
  claim identical(@sheet, next) and @unpainted.is_empty()
  claim identical(@past, old @past + [old @present()])
  claim @future.is_empty()

  @past.push(@swap_in(Version { sheet: next }))
  @future.clear()
}

pub fn Game.undo(edit self) {
  claim if old @can_undo() {
    identical(@past + [@present()], old @past)
      and identical(@future, old @future + [old @present()])
  } else {
    identical(self, old self)
  }

  if @past.pop() is some(earlier) { @future.push(@swap_in(earlier)) }
}

pub fn Game.redo(edit self) {
  claim if old @can_redo() {
    identical(@future + [@present()], old @future)
      and identical(@past, old @past + [old @present()])
  } else {
    identical(self, old self)
  }

  if @future.pop() is some(later) { @past.push(@swap_in(later)) }
}

// Makes the next saved stroke again, which also gives Undo that step back. Only a damaged save has
// strokes after the end of a match, and those are dropped.
pub fn Game.repaint_a_stroke(edit self) {
  require @is_repainting()
  claim identical(@unpainted[..], (old @unpainted)[1..]) and identical(@future, old @future)
  claim if not (old @sheet).is_finished() {
    @sheet.strokes == (old @sheet).strokes + [Frozen.of((old @unpainted)[0])]
      and identical(@past, old @past + [Version { sheet: old @sheet }])
  }

  saved = @unpainted.remove(0)
  next = @sheet.repainted_with(saved) else return
  @past.push(Version { sheet: replace(edit @sheet, next) })
}

pub fn Game.current_picture(self) -> Recipe { Recipe.for_sheet(@sheet, @unpainted) }

// Each picture as it was when the next was started, oldest first.
pub fn Game.earlier_pictures(self) -> List<Recipe> {
  var pictures = List<Recipe>()
  for at, version in @past {
    next = if at + 1 < @past.size { @past[at + 1].sheet } else { @sheet }
    if next.strokes.is_empty() {
      pictures.push(Recipe.for_sheet(version.sheet, version.unpainted))
    }
  }

  pictures
}
