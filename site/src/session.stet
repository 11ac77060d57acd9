// The pictures, and the steps that are made on them. Each change is saved, and then acted out.
import ./noises
import ./rules/sheet { Mode, Sheet }
import ./rules/step { Step }
import ./saving
import ./stage

pub var game = saving.saved_game()

pub live can_undo = @game.can_undo() and not @is_repainting
pub live is_first_stroke = not @game.can_undo() and not @game.can_redo()
pub live can_hold = @game.sheet().mode == :solo and not @is_repainting
pub live can_print = not @game.has_wet_ink() and not @is_repainting

// Nothing can be painted or undone meanwhile, since the sheet has only part of the picture.
pub live is_repainting = @game.is_repainting()

// However its acts are interrupted, the stage comes to rest on the sheet that's kept. This is
// checked at every frame, so it doesn't compare the cells.
tested claim if not stage.is_moving {
  stage.sheet.steps.size == @game.sheet().steps.size
    and stage.shown.swing.to == @game.sheet().picture.angle
    and stage.shown.world.sea == @game.sheet().picture.world.sea
}

task show_first_sheet { stage.rest(@game.sheet()) }

// Takes up whatever is saved now, as a reload would.
pub fn reopen() {
  @game = saving.saved_game()
  stage.rest(@game.sheet())
}

// A hidden tab has no frames, so it doesn't repaint after each stroke that's made in another.
task repaint {
  run while @is_repainting

  loop {
    await sleep(40ms)
    _ = await Window.next_frame()
    @game.repaint_a_step()
    stage.rest(@game.sheet())
  }
}

pub fn hold_or_let_go() {
  if not @can_hold { return }
  if @game.has_wet_ink() { make(:let_go) } else { @game.set_hold(not @game.is_holding) }
}

// The sheet gets the roll's outcome at once, and the stage then acts it out. So nothing that
// happens to the animation can change the picture.
pub fn make(step: Step) {
  before = copy @game.sheet()
  if not @game.make(step) { return }
  saving.save(@game)
  show_step_from(before)
}

// Undo brings the old picture back.
pub fn start_over(mode: Mode) {
  @game.start_over(mode)
  saving.save(@game)
  stage.rest(@game.sheet())
}

pub fn undo() {
  if not @can_undo { return }
  undone = @game.sheet().last_step()
  @game.undo()
  saving.save(@game)
  if undone is some(step) { stage.rewind(@game.sheet(), step) } else { stage.rest(@game.sheet()) }
}

pub fn redo() {
  if not @game.can_redo() { return }
  before = copy @game.sheet()
  @game.redo()
  saving.save(@game)
  show_step_from(before)
}

fn show_step_from(before: Sheet) {
  if @game.sheet().last_step() is some(step) {
    stage.play(before, step, @game.sheet())
    if stage.is_moving { noises.play(stage.shown.swing) }
  } else {
    stage.rest(@game.sheet())
  }
}
