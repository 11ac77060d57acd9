// Caught and falling water, on the blue plate.
import browser
import ../rules/angle { Tilt }
import ../rules/catches { Catch }
import ../rules/vector { Vector }
import ../rules/world { World }
import ../words
import ./outline { pool_outlines }
import ./press { Pen, knock_out, set_type }

// Smoothing shrinks a small pool, so each gets an outline this wide.
const spread = 8
const drop_width = 14

pub fn fill_outlines(pen: Pen, curves: [List<Vector>]) {
  pen.begin_path()
  for curve in curves {
    pen.move_to(curve[0].x, curve[0].y)
    for place in curve { pen.line_to(place.x, place.y) }
    pen.close_path()
  }

  pen.line_width = spread
  pen.fill()
  pen.stroke()
}

// `slip` is on the grid. The pools are inked in register too, or it would bare their corners.
pub fn draw_pools(pen: Pen, world: World, slip: Vector) {
  curves = pool_outlines(world)
  fill_outlines(pen, curves)
  pen.save()
  pen.translate(-slip.x, -slip.y)
  fill_outlines(pen, curves)
  pen.restore()
}

pub fn draw_spray(pen: Pen, world: World, tilt: Tilt) {
  pen.begin_path()
  for drop in world.spray {
    tail = drop.place - tilt.to_grid(drop.velocity)
    pen.move_to(tail.x, tail.y)
    pen.line_to(drop.place.x, drop.place.y)
  }

  pen.line_width = drop_width
  pen.stroke()
}

// Writes whose each pool is across it, if there's room.
pub fn draw_labels(pen: Pen, catches: [Catch]) {
  for caught in catches {
    size = min(F64(caught.cells.size).sqrt() * 3.0, 64.0)
    if size < 30.0 { continue }
    set_type(pen, size)
    knock_out(pen, () => pen.fill_text(words.label_of(caught), caught.middle.x, caught.middle.y))
  }
}
