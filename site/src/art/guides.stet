// What helps the painter, and is left off a print.
import browser
import math { pi }
import ../rules/angle { radians, turn_between }
import ../rules/balance { resting_angle }
import ../rules/catches { Catch }
import ../rules/cell_set { CellSet }
import ../rules/grid { Point, reach }
import ../rules/sheet { Sheet }
import ../rules/stroke { Stroke, Width }
import ../rules/vector { Vector }
import ./land
import ./outline { outlines_of }
import ./press { Ink, Pen, knock_out, tint, trace_circle }
import ./turtle
import ./water

// It's drawn where the turtle will come to rest, so it stays under the pointer during a roll.
pub fn draw_brush_stroke(pen: Pen, ink: Ink, painted: Stroke, sheet: Sheet) {
  pen.save()
  pen.rotate(radians(sheet.picture.angle))
  pen.clip(turtle.all_but_shell(), :evenodd)
  if ink == :pink { land.draw(pen, painted, sheet.next_player()) }
  pen.restore()
}

pub fn draw_cursor(pen: Pen, place: Vector, width: Width) {
  if place.length() > F64(reach + width.radius) { return }
  pen.line_width = 6
  trace_circle(pen, place.x, place.y, F64(width.radius))
  pen.stroke()
}

// It goes on both plates, so that it shows over the land and the sea.
pub fn draw_mirror_line(pen: Pen) {
  tint(pen, 0.25, () => {
    pen.line_width = 7
    pen.stroke(Path2D("M 0 {-reach} V {reach}"))
  })
}

// Blot's cursor is four ticks round the place that it would press.
pub fn draw_blotter(pen: Pen, place: Vector) {
  pen.line_width = 7
  pen.stroke(Path2D("M {place.x} {place.y} m -44 0 h 22 m 44 0 h 22 m -44 -44 v 22 m 0 44 v 22"))
}

// The drops that a blot would take turn lilac.
pub fn draw_mark(pen: Pen, ink: Ink, marked: Catch, sheet: Sheet) {
  var cells = CellSet()
  cells.add_all(marked.cells)
  curves = outlines_of(cells)
  pen.save()
  pen.rotate(radians(sheet.picture.angle))
  match ink {
    :pink => tint(pen, 0.25, () => water.fill_outlines(pen, curves))
    :blue => tint(pen, 0.3, () => knock_out(pen, () => water.fill_outlines(pen, curves)))
  }

  pen.restore()
}

// A weight on the ring marks the heaviest side, and a line shows its way to the bottom.
pub fn draw_plumb(pen: Pen, weight: Point, sheet: Sheet) {
  from = sheet.picture.angle
  turn = radians(turn_between(from, resting_angle(weight, from)))
  pen.line_width = 9
  pen.begin_path()
  pen.arc(0, 0, reach, pi / 2.0, pi / 2.0 - turn, counterclockwise: turn > 0.0)
  pen.stroke()

  pen.save()
  pen.translate(F64(reach) * turn.sin(), F64(reach) * turn.cos())
  pen.fill(Path2D("M -24 -16 H 24 L 38 36 H -38 Z"))
  trace_circle(pen, 0.0, -29.0, 14.0)
  pen.stroke()
  pen.restore()
}

// Something to trace on an empty sheet.
pub fn draw_suggestion(pen: Pen) {
  tint(pen, 0.6, () => {
    pen.line_width = 12
    pen.set_line_dash([22, 30])
    pen.stroke(Path2D("M -270 -690 C -350 -420 -200 -255 0 -255 C 200 -255 350 -420 270 -690"))
  })
}
