// Which tool is chosen, and what a press on the picture does with it.
import ./demo
import ./painting { Hand }
import ./rules/angle { Tilt, radians }
import ./rules/catches { Catch }
import ./rules/stroke { Width }
import ./rules/vector { Vector }
import ./session
import ./stage

pub var width = Width.bold
pub var is_mirroring = false
var is_blot_chosen = false

pub live can_blot = session.game.sheet().mode == :solo and not session.game.has_wet_ink()
pub live is_blotting = @is_blot_chosen and @can_blot

pub fn choose_width(chosen: Width) {
  @width = chosen
  @is_blot_chosen = false
}

pub fn choose_blot() { @is_blot_chosen = @can_blot }

pub fn switch_mirror() { @is_mirroring = not @is_mirroring }

// The last width stays chosen when Blot comes back on.
task put_blot_down {
  run while not @can_blot

  @is_blot_chosen = false
}

// A press takes the brush back from Show me.
pub fn press(hand: Hand, place: Vector) {
  demo.stop()
  if not @is_blotting {
    painting.lower_brush(hand, place, @width, is_mirrored: @is_mirroring)
  } else if blot_target(place) is not none {
    session.make(:blot(cell_under(place)))
  } else if stage.is_moving {
    stage.hurry()
  }
}

// The pool that a press here would blot.
pub fn blot_target(place: Vector) -> Catch? {
  if not @is_blotting or painting.is_brush_down or session.is_repainting or stage.is_moving {
    return none
  }

  try session.game.sheet().catch_at(cell_under(place))
}

fn cell_under(place: Vector) -> Int {
  Tilt(radians(session.game.sheet().picture.angle)).to_grid(place).cell_index()
}
