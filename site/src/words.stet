// The words that the page and the print share.
import ./rules/catches { Catch }
import ./rules/sheet { Sheet }
import ./rules/world { Player }

pub table name_of(player: Player) -> Str {
  :solid   => "Solid"
  :striped => "Stripy"
}

pub fn label_of(caught: Catch) -> Str {
  if caught.owner is some(player) {
    name_of(player)
  } else if caught.is_sealed {
    "sealed"
  } else {
    "shared"
  }
}

// One sentence on how things stand.
pub fn outcome(sheet: Sheet) -> Text {
  if sheet.mode == :solo {
    return "{sheet.drops_caught().with_noun("drop", "drops")} caught in {sheet.strokes.size.with_noun("stroke", "strokes")}."
  }

  leader =
    sheet.scores.leader() else return "It’s a tie, at {sheet.scores.solid.with_commas()} each."
  (high, low) = (sheet.scores.for_player(leader), sheet.scores.for_player(leader.rival()))
  verb = if sheet.is_finished() { "wins" } else { "leads" }
  "{name_of(leader)} {verb}, {high.with_commas()} to {low.with_commas()}."
}
