// One step in the making of a picture, which is what Undo takes back.
import ./stroke { Stroke }

// A `:stroke` is land at once, and a `:wet` one waits for the next `:let_go`. A `:blot` has the cell
// that was pressed.
pub type Step = stroke(Stroke) | wet(Stroke) | let_go | blot(cell: Int)
