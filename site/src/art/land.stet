// Strokes of land, on the pink plate.
import browser
import ../rules/stroke { Stroke }
import ./press { Pen }

pub fn draw(pen: Pen, painted: Stroke) {
  first = painted.dabs.first() else return
  pen.begin_path()

  // A browser skips a line of no length, which would lose a single dab.
  pen.move_to(F64(first.x) + 0.1, first.y)
  for dab in painted.dabs { pen.line_to(dab.x, dab.y) }
  pen.line_width = 2 * painted.width.radius
  pen.stroke()
}
