// One step in the making of a picture, which is what Undo takes back.
import ./stroke { Stroke }

// A `:stroke` is land at once. A `:wet` one waits for the next `:let_go`.
pub type Step = stroke(Stroke) | wet(Stroke) | let_go
