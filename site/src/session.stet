// The picture that's being made, and the stroke that's under way.
import storage
import ./demo
import ./noises
import ./rules/angle { Tilt, radians }
import ./rules/brush { Brush }
import ./rules/catches { Catch }
import ./rules/game { Game }
import ./rules/grid { reach }
import ./rules/recipe { Bookmark, Recipe }
import ./rules/sheet { Mode, Sheet }
import ./rules/step { Step }
import ./rules/stroke { Stroke, Width }
import ./rules/vector { Vector }
import ./stage

// The pictures that aren't on show have a slot of their own, so that a stroke needn't write them
// all again. It has the later ones too, and its key is the one that older saves use.
live bookmark = storage.slot("picture", Bookmark {}, on.outside_change: reopen())
live others = storage.slot("earlier", List<Recipe>(), on.outside_change: reopen())

pub var game = Game(@others.value, @bookmark.value)
pub var width = Width.bold
pub var is_mirroring = false
var is_blot_chosen = false

// There's a brush from the press until the lift.
pub var brush: Brush? = none

pub live can_undo = @game.can_undo() and not @is_repainting
pub live is_first_stroke = not @game.can_undo() and not @game.can_redo()

pub live can_hold = @game.sheet().mode == :solo and not @is_repainting
pub live can_blot = @game.sheet().mode == :solo and not @game.has_wet_ink()
pub live is_blotting = @is_blot_chosen and @can_blot
pub live can_print = not @game.has_wet_ink() and not @is_repainting

// Nothing can be painted or undone meanwhile, since the sheet has only part of the picture.
pub live is_repainting = @game.is_repainting()

// However its acts are interrupted, the stage comes to rest on the sheet that's kept. This is
// checked at every frame, so it doesn't compare the cells.
tested claim if not stage.is_moving {
  stage.sheet.steps.size == @game.sheet().steps.size
    and stage.shown.swing.to == @game.sheet().picture.angle
    and stage.shown.world.sea == @game.sheet().picture.world.sea
}

task show_first_sheet { stage.rest(@game.sheet()) }

// Every tab takes up what another has saved, or its own next save would erase that.
fn reopen() {
  demo.stop()
  drop_stroke()
  @game = Game(@others.value, @bookmark.value)
  stage.rest(@game.sheet())
}

// A tab that the browser had frozen hasn't heard of those saves.
task catch_up {
  loop {
    await Window.wait_for(["visibilitychange"])
    @others.read_again()
    @bookmark.read_again()
  }
}

// A hidden tab has no frames, so it doesn't repaint after each stroke that's made in another.
task repaint {
  run while @is_repainting

  loop {
    await sleep(40ms)
    _ = await Window.next_frame()
    @game.repaint_a_step()
    stage.rest(@game.sheet())
  }
}

fn save() {
  (kept, place) = @game.to_save()
  if kept != @others.value or @others.has_failed { @others.set(kept) }

  // Until that's saved, the old bookmark may have the only copy of a picture.
  if not @others.has_failed { @bookmark.set(place) }
}

pub fn choose_width(chosen: Width) {
  @width = chosen
  @is_blot_chosen = false
}

pub fn choose_blot() { @is_blot_chosen = @can_blot }

pub fn switch_mirror() {
  if @brush is none { @is_mirroring = not @is_mirroring }
}

// The last width stays chosen when Blot comes back on.
task put_blot_down {
  run while not @can_blot

  @is_blot_chosen = false
}

fn cell_under(pointer: Vector) -> Int {
  Tilt(radians(@game.sheet().picture.angle)).to_grid(pointer).cell_index()
}

// The pool that a press here would blot.
pub fn blot_target(pointer: Vector) -> Catch? {
  if not @is_blotting or @brush is not none or @is_repainting or stage.is_moving { return none }
  try @game.sheet().catch_at(cell_under(pointer))
}

pub fn blot(pointer: Vector) {
  if blot_target(pointer) is not none {
    make(:blot(cell_under(pointer)))
  } else if stage.is_moving {
    stage.hurry()
  }
}

// A press well outside the ring is ignored.
pub fn lower_brush(pointer: Vector, chosen: Width, is_mirrored: Bool = false) {
  if @is_repainting or @game.sheet().is_finished() { return }
  if pointer.length() > F64(reach + chosen.radius) { return }
  @brush = Brush(@game.sheet(), chosen, is_mirrored: is_mirrored)
  move_brush(pointer)
  stage.hurry()
}

pub fn move_brush(pointer: Vector) {
  if edit @brush is some(held) { held.drag_to(pointer) }
}

pub fn lift_brush(is_demo: Bool = false) {
  lifted = @brush.take() else return
  painted = Stroke { ..lifted.stroke, is_demo }
  make(if @game.is_holding { :wet(painted) } else { :stroke(painted) })
}

pub fn drop_stroke() { @brush = none }

pub fn hold_or_let_go() {
  if @brush is not none or not @can_hold { return }
  if @game.has_wet_ink() { make(:let_go) } else { @game.set_hold(not @game.is_holding) }
}

// The sheet gets the roll's outcome at once, and the stage then acts it out. So nothing that
// happens to the animation can change the picture.
fn make(step: Step) {
  before = copy @game.sheet()
  if not @game.make(step) { return }
  save()
  show_step_from(before)
}

// A new sheet is a step like any other, so Undo brings the old picture back.
pub fn start_over(mode: Mode) {
  drop_stroke()
  @game.start_over(mode)
  save()
  stage.rest(@game.sheet())
}

// In the middle of a stroke, this takes back just that stroke.
pub fn undo() {
  if @brush.take() is not none or not @can_undo { return }
  undone = @game.sheet().last_step()
  @game.undo()
  save()
  if undone is some(step) { stage.rewind(@game.sheet(), step) } else { stage.rest(@game.sheet()) }
}

pub fn redo() {
  if @brush is not none or not @game.can_redo() { return }
  before = copy @game.sheet()
  @game.redo()
  save()
  show_step_from(before)
}

fn show_step_from(before: Sheet) {
  if @game.sheet().last_step() is some(step) {
    stage.play(before, step, @game.sheet())
    if stage.is_moving { noises.play(stage.shown.swing) }
  } else {
    stage.rest(@game.sheet())
  }
}
