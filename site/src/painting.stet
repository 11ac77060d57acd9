// The stroke that's under way, and whose hand is making it.
import ./rules/brush { Brush }
import ./rules/grid { reach }
import ./rules/stroke { Stroke, Width }
import ./rules/vector { Vector }
import ./session
import ./stage

pub type Hand = pointer(id: Int) | keyboard | show_me
pub data Grip { hand: Hand, brush: Brush }

// There's a grip from the press until the lift.
pub var grip: Grip? = none

pub live holder = @grip?.hand
pub live is_brush_down = @grip is not none

// A press well outside the ring is ignored.
pub fn lower_brush(hand: Hand, place: Vector, width: Width, is_mirrored: Bool = false) {
  if session.is_repainting or session.game.sheet().is_finished() { return }
  if place.length() > F64(reach + width.radius) { return }
  @grip = Grip { hand, brush: Brush(session.game.sheet(), width, is_mirrored: is_mirrored) }
  move_brush(place)
  stage.hurry()
}

pub fn move_brush(place: Vector) {
  if edit @grip is some(grip) { grip.brush.drag_to(place) }
}

pub fn lift_brush() {
  lifted = @grip.take() else return
  painted = Stroke { ..lifted.brush.stroke, is_demo: lifted.hand == :show_me }
  session.make(if session.game.is_holding { :wet(painted) } else { :stroke(painted) })
}

pub fn drop_stroke() { @grip = none }
