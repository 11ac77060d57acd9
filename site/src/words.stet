// What the page says about a sheet.
import ./rules/brush { Brush }
import ./rules/catches { Catch }
import ./rules/sheet { Sheet, strokes_each }
import ./rules/world { Player }

pub table name_of(player: Player) -> Str {
  :solid   => "Solid"
  :striped => "Stripy"
}

pub fn label_of(caught: Catch) -> Str {
  if caught.owner is some(player) {
    name_of(player)
  } else if caught.is_sealed {
    "sealed"
  } else {
    "shared"
  }
}

pub fn advice(sheet: Sheet) -> Text {
  if sheet.is_finished() { return outcome(sheet) }
  if sheet.mode == :duel { return "{whose_turn(sheet)} {match_tip(sheet)}" }
  if sheet.strokes.is_empty() {
    return "Paint a cup on the turtle’s back, then lift the brush."
  }

  if sheet.catches.is_empty() {
    return "Now paint something huge in the sky, to swing a hollow up out of the sea."
  }

  "You’ve caught some blue! A cup can spill, but a closed loop keeps its water."
}

pub fn hold_advice(sheet: Sheet) -> Text {
  if sheet.wet.is_empty() {
    return "The turtle is holding still. Your ink stays wet until you let go."
  }

  "Wet ink rolls nothing. Paint more, or let go to turn it all into land."
}

pub fn blot_advice(marked: Catch?, sheet: Sheet) -> Text {
  if marked is some(caught) { return "Blot {caught.cells.size.with_noun("drop")}." }
  if sheet.catches.is_empty() {
    return "There’s no caught water to blot. Choose a width to paint."
  }

  "Press on caught water to blot it, and it goes back to the sea."
}

fn whose_turn(sheet: Sheet) -> Text {
  "{name_of(sheet.next_player())}, stroke {sheet.strokes.size / 2 + 1} of {strokes_each}."
}

fn match_tip(sheet: Sheet) -> Str {
  rival = sheet.next_player().rival()
  if sheet.catches.any(caught => caught.owner == rival) { return "Tip out your rival’s water!" }
  if sheet.strokes.size < 2 { return "Paint an open cup or a hook." }
  "Water you hold above the sea scores after every roll."
}

// Why the brush isn't following the pointer, or else why its line won't hold water there.
pub fn brush_trouble(brush: Brush, sheet: Sheet) -> Text? {
  if not brush.has_ink() { return "That’s all your ink. Lift the brush." }
  rival = name_of(sheet.next_player().rival())
  match brush.foul {
    some(:covering) => "You can’t paint on {rival}’s land or water."
    some(:sealing) => "You can’t seal {rival}’s water in. Tip it out!"
    none if brush.is_over_a_limb() =>
      "Its head, flippers and tail leak. Close your loop on the shell."
    none => none
  }
}

// One sentence on how things stand.
pub fn outcome(sheet: Sheet) -> Text {
  if sheet.mode == :solo {
    return "{sheet.drops_caught().with_noun("drop", "drops")} caught in {sheet.strokes.size.with_noun("stroke", "strokes")}."
  }

  leader =
    sheet.scores.leader() else return "It’s a tie, at {sheet.scores.solid.with_commas()} each."
  (high, low) = (sheet.scores.for_player(leader), sheet.scores.for_player(leader.rival()))
  verb = if sheet.is_finished() { "wins" } else { "leads" }
  "{name_of(leader)} {verb}, {high.with_commas()} to {low.with_commas()}."
}
