// The sky and the sea, which don't turn with the turtle.
import browser
import math { tau }
import random
import ../rules/grid { reach }
import ../rules/swing { Swing }
import ../rules/vector { Vector }
import ./press { Pen, knock_out, tint }

const star = "M 0 -1 Q 0.12 -0.12 1 0 Q 0.12 0.12 0 1 Q -0.12 0.12 -1 0 Q -0.12 -0.12 0 -1"
const wavelet = "q 16 22 32 0 q 16 22 32 0 q 16 22 32 0"
const fish = "q -34 -34 -84 -5 l -26 -17 v 44 l 26 -17 q 50 29 84 -5 z"

// The stars keep outside the ring, which is the painter's, and out from behind the page's words.
pub fn draw_stars(pen: Pen, corner: Vector, seconds: F64) {
  var rng = random.new(12)
  shape = Path2D(star)
  for number in 0..70 {
    place = Vector { x: (rng.float() * 2.0 - 1.0) * 930.0, y: -120.0 - rng.float() * corner.y }
    size = (9.0 + 14.0 * rng.float().powi(2)) * (1.0 + 0.2 * (seconds + F64(number)).sin())
    if place.length() < F64(reach) + 70.0 { continue }
    tint(pen, 0.45, () => {
      pen.translate(place.x, place.y)
      pen.scale(size, size)
      pen.fill(shape)
    })
  }
}

// A ring of dots marks the brush's reach.
pub fn draw_ring(pen: Pen) {
  pen.save()
  pen.line_width = 8
  pen.set_line_dash([0.0, F64(reach) * tau / 144.0])
  press.trace_circle(pen, 0.0, 0.0, F64(reach))
  pen.stroke()
  pen.restore()
}

// A ripple that's smaller than a cell is added to the sea's level, so that it never looks frozen.
pub fn sea_shape(swing: Swing, tick: Int, corner: Vector, seconds: F64) -> Path2D {
  shape = Path2D()
  shape.move_to(corner.x, corner.y)
  shape.line_to(-corner.x, corner.y)
  for step in -120..=120 {
    x = corner.x * F64(step) / 120.0
    ripple = 3.5 * (x / 47.0 + seconds * 1.4).sin() + 3.0 * (x / 113.0 - seconds * 0.9).sin()
    shape.line_to(x, swing.sea_level(x, F64(tick)) + ripple)
  }

  shape
}

pub fn draw_sea_life(pen: Pen, corner: Vector, seconds: F64) {
  var rng = random.new(5)
  knock_out(pen, () => {
    pen.line_width = 6
    pen.global_alpha = 0.7
    for number in 0..34 {
      // Stepping by the golden ratio spreads them out evenly, with no rows or columns.
      x = ((F64(number) * 0.618).floor_mod(1.0) * 2.0 - 1.0) * corner.x
      y = 70.0 + corner.y * F64(number) / 34.0
      pen.stroke(Path2D("M {x + 20.0 * (seconds * 0.5 + F64(number)).sin()} {y} {wavelet}"))
    }

    for lane in 0..4 {
      swum = 200.0 + 700.0 * rng.float() + seconds * (34.0 + 6.0 * rng.float())
      x = swum.floor_mod(2.0 * corner.x + 120.0) - corner.x
      y = corner.y * 0.7 + 75.0 * F64(lane) + 12.0 * (swum / 70.0).sin()
      pen.fill(Path2D("M {x} {y} {fish}"))
    }
  })
}
