// The picture that's being made, and the stroke that's under way.
import ./rules/brush
import ./rules/game { Game }
import ./rules/grid { reach }
import ./rules/sheet { Sheet }
import ./rules/stroke { Stroke, Width }
import ./rules/vector { Vector }
import ./stage

pub var game = Game()
pub var width = Width.bold

// The stroke that hasn't been lifted yet.
pub var wet: Stroke? = none

pub fn choose_width(chosen: Width) { @width = chosen }

// A press well outside the ring is ignored.
pub fn lower_brush(pointer: Vector) {
  if pointer.length() > F64(reach + @width.radius) { return }
  @wet = Stroke { width: @width, dabs: [] }
  move_brush(pointer)
  stage.hurry()
}

pub fn move_brush(pointer: Vector) {
  if edit @wet is some(wet) { brush.drag(edit wet, pointer, @game.sheet) }
}

pub fn lift_brush() {
  if @wet.take() is some(painted) { paint(painted) }
}

pub fn drop_stroke() { @wet = none }

// The sheet gets the roll's outcome at once, and the stage then acts it out. So nothing that
// happens to the animation can change the picture.
fn paint(painted: Stroke) {
  if not @game.sheet.accepts(painted) { return }
  before = copy @game.sheet
  @game.go_on_to(before.after(painted))
  show_step_from(before)
}

// A new sheet is a step like any other, so Undo brings the old picture back.
pub fn start_over() {
  drop_stroke()
  @game.go_on_to(Sheet())
  stage.rest(@game.sheet)
}

// In the middle of a stroke, this takes back just that stroke.
pub fn undo() {
  if @wet.take() is not none or not @game.can_undo() { return }
  undone = @game.sheet.last_stroke()
  @game.undo()
  if undone is some(painted) { stage.rewind(@game.sheet, painted) } else { stage.rest(@game.sheet) }
}

pub fn redo() {
  if @wet is not none or not @game.can_redo() { return }
  before = copy @game.sheet
  @game.redo()
  show_step_from(before)
}

fn show_step_from(before: Sheet) {
  if @game.sheet.last_stroke() is some(painted) {
    stage.play(before, painted, @game.sheet)
  } else {
    stage.rest(@game.sheet)
  }
}
