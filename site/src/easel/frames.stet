// Draws each frame: the scene that's on the stage, and the painter's guides over it.
import browser
import ../art/guides
import ../art/layout { Layout }
import ../art/press { Ink, Pen, Press, offset_of }
import ../art/scene { Scene }
import ../painting
import ../rules/balance { weight_of }
import ../session
import ../stage
import ../tools
import ./cursor

// How far out of register the screen is, in the view's units.
const slip = 4.0

// While Hold is on, the weight on the ring stays on show between strokes.
live held_weight = if session.game.is_holding and not session.is_repainting {
  weight_of(session.game.sheet().inked_world().cells)
} else {
  none
}

pub fn animate(canvas: HTMLCanvasElement) {
  paper = canvas.get_context("2d") else return
  press = Press()
  var last_frame = 0.0
  loop {
    now = await Window.next_frame() / 1000.0
    stage.advance(now - last_frame)
    last_frame = now

    seconds = if Window.matches_media("(prefers-reduced-motion: reduce)") { 0.0 } else { now }
    layout = fit(canvas)
    for ink in Ink.all {
      draw_plate(press.start(ink, layout, slip), ink, layout, seconds)
    }

    press.print(paper, layout)
  }
}

fn draw_plate(pen: Pen, ink: Ink, layout: Layout, seconds: F64) {
  scene = Scene {
    roll: stage.shown,
    sheet: stage.sheet,
    moving_strokes: stage.moving_strokes,
    seconds,
    slip: offset_of(slip),
    has_ring: true,
  }

  scene.draw(pen, ink, layout.far_corner())
  draw_guides(pen, ink)
}

fn draw_guides(pen: Pen, ink: Ink) {
  if painting.grip is some(grip) {
    guides.draw_brush_stroke(pen, ink, grip.brush.stroke, session.game.sheet())
    guides.draw_plumb(pen, grip.brush.weight, session.game.sheet())
  } else if @held_weight is some(weight) {
    guides.draw_plumb(pen, weight, session.game.sheet())
  }

  if tools.is_mirroring { guides.draw_mirror_line(pen) }
  if ink == :pink and session.is_first_stroke { guides.draw_suggestion(pen) }

  if cursor.marked is some(marked) { guides.draw_mark(pen, ink, marked, session.game.sheet()) }
  place = cursor.place else return
  if tools.is_blotting and not painting.is_brush_down {
    guides.draw_blotter(pen, place)
  } else {
    guides.draw_cursor(pen, place, tools.width)
    if tools.is_mirroring { guides.draw_cursor(pen, place.mirrored(), tools.width) }
  }
}

// Gives the canvas a pixel for each of the screen's, short of a size that would be slow to ink.
fn fit(canvas: HTMLCanvasElement) -> Layout {
  (width, height) = (F64(max(canvas.client_width, 1)), F64(max(canvas.client_height, 1)))
  sharpness = min(window.device_pixel_ratio, (4_000_000.0 / (width * height)).sqrt())
  layout = Layout { width: (width * sharpness).ceil(), height: (height * sharpness).ceil() }
  if F64(canvas.width) != layout.width { canvas.width = layout.width }
  if F64(canvas.height) != layout.height { canvas.height = layout.height }
  layout
}
