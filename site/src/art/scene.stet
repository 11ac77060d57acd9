// Puts one moment of the picture on the two plates.
import browser
import ../rules/angle { Tilt }
import ../rules/roll { Roll }
import ../rules/sheet { Sheet }
import ../rules/stroke { Stroke }
import ../rules/vector { Vector }
import ./backdrop
import ./land
import ./press { Ink, Pen, tint }
import ./turtle
import ./water

// `seconds` only moves the decorations. `slip` is where the blue plate lies, from the pink one.
pub data Scene {
  roll: read Roll,
  sheet: read Sheet,
  moving_strokes: [Stroke] = [],
  seconds: F64,
  slip: Vector,
  has_ring: Bool = false,
}

pub fn Scene.turned(self) -> F64 { @roll.swing.turned_at(F64(@roll.tick)) }

// `corner` is the bottom right of the part of the view that shows.
pub fn Scene.draw(self, pen: Pen, ink: Ink, corner: Vector) {
  backdrop.draw_stars(pen, corner, @seconds)
  match ink {
    :pink => @draw_pink(pen)
    :blue => @draw_blue(pen, corner)
  }

  snout = Tilt(@turned()).to_view(turtle.snout)
  if @is_grunting() {
    turtle.draw_grunt(pen, snout, @roll.swing.turn().abs())
  } else if @roll.is_over {
    turtle.draw_snores(pen, snout, @seconds)
  }
}

fn Scene.is_grunting(self) -> Bool { not @roll.is_over and @roll.tick < 45 }

fn Scene.draw_pink(self, pen: Pen) {
  @on_grid(pen, () => {
    if @has_ring { backdrop.draw_ring(pen) }
    turtle.draw_limbs(pen, :pink, @seconds, @is_grunting())
    if @moving_strokes.is_empty() { land.draw_wet(pen, @sheet.wet) }
    for number, painted in @sheet.strokes { land.draw(pen, painted, @sheet.painter_of(number)) }
    for painted in @moving_strokes { land.draw(pen, painted, @sheet.next_player()) }
    turtle.draw_shell(pen, :pink)
  })
}

fn Scene.draw_blue(self, pen: Pen, corner: Vector) {
  sea = backdrop.sea_shape(@roll.swing, @roll.tick, corner, @seconds)
  pen.fill(sea)
  backdrop.draw_sea_life(pen, corner, @seconds)
  @on_grid(pen, () => {
    if @has_ring { backdrop.draw_ring(pen) }
    turtle.draw_limbs(pen, :blue, @seconds, @is_grunting())
    water.draw_pools(pen, @roll.world, Tilt(@turned()).to_grid(@slip))
  })

  @keep_fine_lines_pink(pen, sea, corner)
  @on_grid(pen, () => {
    water.draw_spray(pen, @roll.world, Tilt(@turned()))
    turtle.draw_shell(pen, :blue)
  })

  // The turtle has knocked the sea out, so its sunken half gets a thin coat back.
  tint(pen, 0.4, () => pen.fill(sea))
  if @sheet.mode == :duel and @moving_strokes.is_empty() { water.draw_labels(pen, @sheet.catches) }
}

// This is done above the sea alone, and in register with the pink, so that no paper shows.
fn Scene.keep_fine_lines_pink(self, pen: Pen, sea: Path2D, corner: Vector) {
  sky = Path2D(sea)
  sky.rect(-corner.x, -corner.y, 2.0 * corner.x, 2.0 * corner.y)
  pen.save()
  pen.clip(sky, :evenodd)
  pen.translate(-@slip.x, -@slip.y)
  pen.rotate(@turned())
  for painted in @sheet.strokes { land.clear_middle(pen, painted) }
  for painted in @moving_strokes { land.clear_middle(pen, painted) }
  pen.restore()
}

fn Scene.on_grid(self, pen: Pen, draw: fn()) {
  pen.save()
  pen.rotate(@turned())
  draw()
  pen.restore()
}
