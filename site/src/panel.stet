// The words and figures beside the picture. They follow the stage, so they never spoil a roll.
import ./rules/sheet { Sheet }
import ./rules/world { all_water }
import ./stage

pub view Panel() {
  live caught = stage.sheet.drops_caught()

  <aside class="panel">
    <p class="advice" role="status">{advice(stage.sheet)}</p>
    <dl class="water">
      <div><dt>"Drops caught"</dt><dd>{@caught.with_commas()}</dd></div>
      <div><dt>"Left in the sea"</dt><dd>{(all_water - @caught).with_commas()}</dd></div>
    </dl>
  </aside>
}

fn advice(sheet: Sheet) -> Text {
  if stage.moving_stroke is not none { return "The turtle is rolling…" }
  if sheet.strokes.is_empty() {
    return "Paint a cup on the turtle’s back, then lift the brush."
  }

  if sheet.catches.is_empty() {
    return "Now paint something huge in the sky, to swing a hollow up out of the sea."
  }

  "You’ve caught some blue! A cup can spill, but a closed loop keeps its water."
}
