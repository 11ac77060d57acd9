// Strokes of land and wet ink.
import browser
import ../rules/grid { Point }
import ../rules/stroke { Stroke }
import ../rules/vector { Vector }
import ../rules/world { Player }
import ./press { Pen, knock_out, tint }

const wet_edge = 6
const fine_middle_radius = 11

pub fn draw(pen: Pen, painted: Stroke, player: Player) {
  draw_line(pen, painted, painted.width.radius)
  if player == :striped { cut_stripes(pen, painted) }
}

// Wet ink is pale, with one strong edge round all of it. This takes off any pink that's under it.
pub fn draw_wet(pen: Pen, wet: [Frozen<Stroke>]) {
  for painted in wet { draw_line(pen, painted, painted.width.radius) }
  for painted in wet {
    knock_out(pen, () => draw_line(pen, painted, painted.width.radius - wet_edge))
    tint(pen, 0.4, () => draw_line(pen, painted, painted.width.radius - wet_edge))
  }
}

// Water spreads under its shore, so from both sides it would cover a Fine line. This takes the
// line's middle off the blue plate.
pub fn clear_middle(pen: Pen, painted: Stroke) {
  if painted.width == :fine {
    knock_out(pen, () => draw_line(pen, painted, fine_middle_radius))
  }
}

fn draw_line(pen: Pen, painted: Stroke, radius: Int) {
  // A browser skips a line of no length, which would lose a single dab.
  trace_line(pen, painted, overshoot: 0.1)
  pen.line_width = 2 * radius
  pen.stroke()
}

// The stripes stop short of the edges, so that the land still looks watertight.
fn cut_stripes(pen: Pen, painted: Stroke) {
  radius = F64(painted.width.radius)
  trace_line(pen, painted, overshoot: 0.5 * radius)
  knock_out(pen, () => {
    pen.line_cap = :butt
    pen.line_width = 1.6 * radius - 10.0
    pen.set_line_dash([10.0 + radius / 6.0, 12.0 + radius / 4.5])
    pen.stroke()
  })
}

fn trace_line(pen: Pen, painted: Stroke, overshoot: F64 = 0.0) {
  pen.begin_path()
  trace_half(pen, painted.dabs, overshoot)
  trace_half(pen, painted.twins, overshoot)
}

// The line goes through the dabs, and on past each end by `overshoot`.
fn trace_half(pen: Pen, dabs: [Point], overshoot: F64) {
  if dabs.is_empty() { return }
  places = dabs.map(dab => Vector.to(dab))
  last = places.size - 1
  (backward, forward) = if last == 0 {
    (Vector { x: -1.0 }, Vector { x: 1.0 })
  } else {
    (places[0] - places[1], places[last] - places[last - 1])
  }

  start = places[0] + backward * (overshoot / backward.length())
  end = places[last] + forward * (overshoot / forward.length())
  pen.move_to(start.x, start.y)
  for place in places { pen.line_to(place.x, place.y) }
  pen.line_to(end.x, end.y)
}
