// What helps the painter, and is left off a print.
import browser
import ../rules/angle { radians }
import ../rules/grid { reach }
import ../rules/sheet { Sheet }
import ../rules/stroke { Stroke, Width }
import ../rules/vector { Vector }
import ./land
import ./press { Ink, Pen, trace_circle }
import ./turtle

// It's drawn where the turtle will come to rest, so it stays under the pointer during a roll.
pub fn draw_wet_stroke(pen: Pen, ink: Ink, wet: Stroke, sheet: Sheet) {
  pen.save()
  pen.rotate(radians(sheet.picture.angle))
  pen.clip(turtle.all_but_shell(), :evenodd)
  if ink == :pink { land.draw(pen, wet) }
  pen.restore()
}

pub fn draw_cursor(pen: Pen, place: Vector, width: Width) {
  if place.length() > F64(reach + width.radius) { return }
  pen.line_width = 6
  trace_circle(pen, place.x, place.y, F64(width.radius))
  pen.stroke()
}
