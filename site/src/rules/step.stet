// One step in the making of a picture, which is what Undo takes back and what's saved.
import json { Json }
import ./grid { Point }
import ./stroke { Stroke, Width }

// A `:stroke` is land at once, and a `:wet` one waits for the next `:let_go`. A `:blot` has the
// cell that was pressed.
pub type Step = stroke(Stroke) | wet(Stroke) | let_go | blot(cell: Int)

// What the step counts as, toward the limit on saved pictures.
pub fn Step.dab_count(self) -> Int {
  match self {
    :stroke(painted) | :wet(painted) => painted.dab_count()
    :let_go => 0
    :blot(_) => 1
  }
}

// Whether a person made the step. Show me makes only strokes.
pub fn Step.is_own(self) -> Bool { not (self is :stroke(painted) and painted.is_demo) }

// Older saves have only strokes, so a stroke is still written bare. Each other step has one field.
data SavedStep {
  width: Width? = none,
  dabs: List<Point>? = none,
  twins: List<Point> = [],
  is_demo: Bool = false,
  wet: Stroke? = none,
  let_go: Bool? = none,
  blot: Int? = none,
}

pub SavedStep is Json { omits_defaults = true }

pub Step is StandIn {
  fn stand_in(self) -> SavedStep {
    match self {
      :stroke(painted) => SavedStep {
        width: painted.width,
        dabs: painted.dabs,
        twins: painted.twins,
        is_demo: painted.is_demo,
      }
      :wet(painted) => SavedStep { wet: painted }
      :let_go => SavedStep { let_go: true }
      :blot(cell) => SavedStep { blot: cell }
    }
  }

  fn from_stand_in(take saved: SavedStep) -> Step? {
    if saved.wet is some(painted) { return :wet(painted) }
    if saved.let_go == true { return :let_go }
    if saved.blot is some(cell) { return :blot(cell) }
    :stroke(Stroke {
      width: try saved.width,
      dabs: try saved.dabs,
      twins: saved.twins,
      is_demo: saved.is_demo,
    })
  }
}
