// The picture that's being made, and the stroke that's under way.
import ./rules/brush { Brush }
import ./rules/game { Game }
import ./rules/grid { reach }
import ./rules/sheet { Mode, Sheet }
import ./rules/stroke { Stroke, Width }
import ./rules/vector { Vector }
import ./stage

pub var game = Game()
pub var width = Width.bold

// There's a brush from the press until the lift.
pub var brush: Brush? = none

pub live is_first_stroke = not @game.can_undo() and not @game.can_redo()

pub fn choose_width(chosen: Width) { @width = chosen }

// A press well outside the ring is ignored.
pub fn lower_brush(pointer: Vector) {
  if @game.sheet.is_finished() or pointer.length() > F64(reach + @width.radius) { return }
  @brush = Brush(@game.sheet, @width)
  move_brush(pointer)
  stage.hurry()
}

pub fn move_brush(pointer: Vector) {
  if edit @brush is some(held) { held.drag_to(pointer) }
}

pub fn lift_brush() {
  if @brush.take() is some(lifted) { paint(lifted.stroke) }
}

pub fn drop_stroke() { @brush = none }

// The sheet gets the roll's outcome at once, and the stage then acts it out. So nothing that
// happens to the animation can change the picture.
fn paint(painted: Stroke) {
  before = copy @game.sheet
  next = before.after(painted) else return
  @game.go_on_to(next)
  show_step_from(before)
}

// A new sheet is a step like any other, so Undo brings the old picture back.
pub fn start_over(mode: Mode) {
  drop_stroke()
  @game.go_on_to(Sheet(mode))
  stage.rest(@game.sheet)
}

// In the middle of a stroke, this takes back just that stroke.
pub fn undo() {
  if @brush.take() is not none or not @game.can_undo() { return }
  undone = @game.sheet.last_stroke()
  @game.undo()
  if undone is some(painted) { stage.rewind(@game.sheet, painted) } else { stage.rest(@game.sheet) }
}

pub fn redo() {
  if @brush is not none or not @game.can_redo() { return }
  before = copy @game.sheet
  @game.redo()
  show_step_from(before)
}

fn show_step_from(before: Sheet) {
  if @game.sheet.last_stroke() is some(painted) {
    stage.play(before, painted, @game.sheet)
  } else {
    stage.rest(@game.sheet)
  }
}
