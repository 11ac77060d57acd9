// Strokes of land, on the pink plate.
import browser
import ../rules/stroke { Stroke }
import ../rules/world { Player }
import ./press { Pen, knock_out }

pub fn draw(pen: Pen, painted: Stroke, player: Player) {
  first = painted.dabs.first() else return
  pen.begin_path()

  // A browser skips a line of no length, which would lose a single dab.
  pen.move_to(F64(first.x) + 0.1, first.y)
  for dab in painted.dabs { pen.line_to(dab.x, dab.y) }
  pen.line_width = 2 * painted.width.radius
  pen.stroke()
  if player == :striped { cut_stripes(pen, F64(painted.width.radius)) }
}

// The stripes stop short of the edges, so that the land still looks watertight.
fn cut_stripes(pen: Pen, radius: F64) {
  knock_out(pen, () => {
    pen.line_cap = :butt
    pen.line_width = 1.7 * radius - 10.0
    pen.set_line_dash([10.0 + radius / 6.0, 12.0 + radius / 4.0])
    pen.stroke()
  })
}
