// The line of advice: what it can say, and what comes first. Show me brings its own captions.
import ./demo
import ./easel/cursor
import ./painting
import ./rules/brush { Brush }
import ./rules/catches { Catch }
import ./rules/duel { strokes_each }
import ./rules/sheet { Sheet }
import ./session
import ./stage
import ./tools
import ./words { name_of, outcome }

// The first of these that applies is shown.
pub fn current() -> Text {
  if demo.caption is some(caption) { return caption }
  if session.is_repainting { return "Repainting your last picture…" }
  if painting.grip is some(grip)
      and brush_trouble(grip.brush, session.game.sheet()) is some(trouble) {
    return trouble
  }

  // A dab can give the picture up while the turtle is still rolling back.
  if session.game.is_all_undone() {
    return "Redo brings this picture back. Painting or starting afresh gives it up."
  }

  if stage.is_moving { return "The turtle is rolling…" }
  if tools.is_blotting { return blot_advice(cursor.marked, stage.sheet) }
  if session.game.is_holding { return hold_advice(stage.sheet) }
  next_move(stage.sheet)
}

// Why the brush isn't following the pointer, or else why its line won't hold water there.
fn brush_trouble(brush: Brush, sheet: Sheet) -> Text? {
  if not brush.has_ink() { return "That’s all your ink. Lift the brush." }
  rival = name_of(sheet.next_player().rival())
  match brush.foul {
    some(:covering) => "You can’t paint on {rival}’s land or water."
    some(:sealing) => "You can’t seal {rival}’s water in. Tip it out!"
    none if brush.is_over_a_limb() =>
      "Its head, flippers and tail leak. Close your loop on the shell."
    none => none
  }
}

fn blot_advice(marked: Catch?, sheet: Sheet) -> Text {
  if marked is some(caught) { return "Blot {caught.cells.size.with_noun("drop")}." }
  if sheet.catches.is_empty() {
    return "There’s no caught water to blot. Choose a width to paint."
  }

  "Press on caught water to blot it, and it goes back to the sea."
}

fn hold_advice(sheet: Sheet) -> Text {
  if sheet.wet.is_empty() {
    return "The turtle is holding still. Your ink stays wet until you let go."
  }

  "Wet ink rolls nothing. Paint more, or let go to turn it all into land."
}

fn next_move(sheet: Sheet) -> Text {
  if sheet.is_finished() { return outcome(sheet) }
  if sheet.mode == :duel { return "{whose_turn(sheet)} {match_tip(sheet)}" }
  if sheet.strokes.is_empty() {
    return "Paint a cup on the turtle’s back, then lift the brush."
  }

  if sheet.catches.is_empty() {
    return "Now paint something huge in the sky, to swing a hollow up out of the sea."
  }

  "You’ve caught some blue! A cup can spill, but a closed loop keeps its water."
}

fn whose_turn(sheet: Sheet) -> Text {
  "{name_of(sheet.next_player())}, stroke {sheet.strokes.size / 2 + 1} of {strokes_each}."
}

fn match_tip(sheet: Sheet) -> Str {
  rival = sheet.next_player().rival()
  if sheet.catches.any(caught => caught.owner == rival) { return "Tip out your rival’s water!" }
  if sheet.strokes.size < 2 { return "Paint an open cup or a hook." }
  "Water you hold above the sea scores after every roll."
}
