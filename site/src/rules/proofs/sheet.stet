part of sheet

// A mirrored stroke causes the same roll as its two halves would, painted with Hold on and then let
// go. A half that covers nothing new is ignored, as any wet stroke is.
pub proof fn a_pair_rolls_as_its_halves(before: Sheet, pair: Stroke, halfway: Sheet, held: Sheet) {
  require before.mode == :solo and before.wet.is_empty()
  require is_held_after(before, Stroke { width: pair.width, dabs: pair.dabs }, halfway)
  require is_held_after(halfway, Stroke { width: pair.width, dabs: pair.twins }, held)
  claim if before.after_stroke(pair) returns landed and held.after_letting_go() returns let_go {
    identical(landed?.picture, let_go?.picture)
  }

  roll.only_the_cells_matter(before.picture, [pair], held.wet_ink(), :solid)
}

spec fn is_held_after(before: Sheet, painted: Stroke, after: Sheet) -> Bool {
  before.after_wet_stroke(painted) returns _
    and identical(after, before.after_wet_stroke(painted) else before)
}
