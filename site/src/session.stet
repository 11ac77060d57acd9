// The picture that's being made, and the stroke that's under way.
import ./rules/brush
import ./rules/grid { reach }
import ./rules/roll { Roll }
import ./rules/sheet { Sheet }
import ./rules/stroke { Stroke, Width }
import ./rules/vector { Vector }
import ./stage

pub var sheet = Sheet()
pub var width = Width.bold

// The stroke that hasn't been lifted yet.
pub var wet: Stroke? = none

pub fn choose_width(chosen: Width) { @width = chosen }

// A press well outside the ring is ignored.
pub fn lower_brush(pointer: Vector) {
  if pointer.length() > F64(reach + @width.radius) { return }
  @wet = Stroke { width: @width, dabs: [] }
  move_brush(pointer)
  stage.hurry()
}

pub fn move_brush(pointer: Vector) {
  if edit @wet is some(wet) { brush.drag(edit wet, pointer, @sheet) }
}

pub fn lift_brush() {
  if @wet.take() is some(painted) { paint(painted) }
}

pub fn drop_stroke() { @wet = none }

// The sheet gets the roll's outcome at once, and the stage then acts it out. So nothing that
// happens to the animation can change the picture.
fn paint(painted: Stroke) {
  if not @sheet.accepts(painted) { return }
  stage.play(Roll(@sheet.picture, painted, :solid))
  @sheet.paint(painted)
}
