// The print that's kept: the picture in a margin, with a title and a caption.
import browser
import ../rules/roll { Roll }
import ../rules/sheet { Sheet }
import ../rules/vector { Vector }
import ../words
import ./layout { Layout }
import ./press { Ink, Pen, Press, offset_of, set_type, trace_circle }
import ./scene { Scene }

pub const size = Layout { width: 1600.0, height: 2000.0 }

const picture_extent = 1090.0
const picture_scale = 0.86
const picture_middle = -265.0

// The blue plate is also turned by this many radians, which moves the sky about this far across.
const skew = 0.003
const sky_drift = Vector { x: 800.0 * skew }

pub fn print(paper: CanvasRenderingContext2D, sheet: Sheet) {
  // Each picture slips by its own amount, as no two sheets go through a press alike.
  slip = 7.0 + F64(sheet.picture.angle % 5)
  sky_slip = (offset_of(slip) + sky_drift) / picture_scale
  roll = Roll.at_rest(sheet.picture)
  press = Press()
  for ink in Ink.all {
    pen = press.start(ink, size, slip)
    if ink == :blue { pen.rotate(skew) }
    draw_picture(pen, ink, Scene { roll, sheet, seconds: 0.0, slip: sky_slip })
    draw_lettering(pen, ink, sheet)
    draw_registration_marks(pen)
  }

  press.print(paper, size)
}

fn draw_picture(pen: Pen, ink: Ink, scene: Scene) {
  pen.save()
  pen.translate(0, picture_middle)
  pen.scale(picture_scale, picture_scale)
  pen.begin_path()
  pen.rect(-picture_extent, -picture_extent, 2.0 * picture_extent, 2.0 * picture_extent)
  pen.line_width = 12
  pen.stroke()
  pen.clip()
  scene.draw(pen, ink, Vector { x: picture_extent, y: picture_extent })
  pen.restore()
}

fn draw_lettering(pen: Pen, ink: Ink, sheet: Sheet) {
  match ink {
    :pink => {
      pen.font = "900 132px 'Helvetica Neue', Arial, sans-serif"
      pen.fill_text("Heavy Ink, Sleeping Turtle", 0, 890, max_width: 1850)
    }
    :blue => {
      set_type(pen, 88.0)
      pen.fill_text(words.outcome(sheet), 0, 1060, max_width: 1850)
    }
  }
}

fn draw_registration_marks(pen: Pen) {
  pen.line_width = 4
  for x in [-1005.0, 1005.0] {
    for y in [-1272.0, 1272.0] {
      trace_circle(pen, x, y, 18.0)
      pen.stroke()
      pen.stroke(Path2D("M {x - 32.0} {y} h 64 m -32 -32 v 64"))
    }
  }
}
