// The canvas that's painted on.
import browser
import ./art/guides
import ./art/layout { Layout }
import ./art/press { Ink, Pen, Press }
import ./art/scene { Scene }
import ./demo
import ./rules/vector { Vector }
import ./session
import ./stage

// How far out of register the screen is, in the view's units.
const slip = 4.0

var last_pressed: Int? = none

// Only the pointer that began a stroke can continue it, so a second finger or a palm does nothing.
live painting_pointer = if session.brush is none or demo.caption is not none {
  none
} else {
  @last_pressed
}

// Where a mouse or a pen is hovering, in the view.
var cursor: Vector? = none

pub view Easel() {
  <canvas
    id="easel"
    role="img"
    aria-label="The sleeping world turtle"
    on.mount={await animate(element)}
    on.pointerdown={press_pointer(event)}
    on.pointermove={move_pointer(event)}
    on.pointerup={if event.id == @painting_pointer { session.lift_brush() }}
    on.pointercancel={if event.id == @painting_pointer { session.drop_stroke() }}
    on.pointerleave={@cursor = none}
  ></canvas>
}

// A button that's let go in another window may never be reported.
task drop_stroke_on_blur {
  loop {
    await Window.wait_for(["blur"])
    if @painting_pointer is not none { session.drop_stroke() }
  }
}

fn press_pointer(event: PointerEvent) {
  if event.button != 0 or (@painting_pointer else event.id) != event.id { return }
  demo.stop()
  @last_pressed = event.id
  session.lower_brush(place_of(event), session.width)
}

fn move_pointer(event: PointerEvent) {
  @cursor = if event.touch { none } else { place_of(event) }
  if event.id == @painting_pointer { session.move_brush(place_of(event)) }
}

fn place_of(event: PointerEvent) -> Vector {
  Layout { width: event.width, height: event.height }.to_view(event.x, event.y)
}

fn animate(canvas: HTMLCanvasElement) {
  paper = canvas.get_context("2d") else return
  press = Press()
  var last_frame = 0.0
  loop {
    now = await Window.next_frame() / 1000.0
    stage.advance(now - last_frame)
    last_frame = now

    seconds = if Window.matches_media("(prefers-reduced-motion: reduce)") { 0.0 } else { now }
    layout = fit(canvas)
    for ink in Ink.all {
      draw_plate(press.start(ink, layout, slip), ink, layout, seconds)
    }

    press.print(paper, layout)
  }
}

fn draw_plate(pen: Pen, ink: Ink, layout: Layout, seconds: F64) {
  scene = Scene {
    roll: stage.shown,
    sheet: stage.sheet,
    moving_stroke: stage.moving_stroke,
    seconds,
  }

  scene.draw(pen, ink, layout.far_corner())
  if session.brush is some(brush) {
    guides.draw_wet_stroke(pen, ink, brush.stroke, session.game.sheet)
    guides.draw_plumb(pen, brush.weight, session.game.sheet)
  }

  if ink == :pink and session.is_first_stroke { guides.draw_suggestion(pen) }

  if @cursor is some(cursor) { guides.draw_cursor(pen, cursor, session.width) }
}

// Gives the canvas a pixel for each of the screen's, short of a size that would be slow to ink.
fn fit(canvas: HTMLCanvasElement) -> Layout {
  (width, height) = (F64(max(canvas.client_width, 1)), F64(max(canvas.client_height, 1)))
  sharpness = min(window.device_pixel_ratio, (4_000_000.0 / (width * height)).sqrt())
  layout = Layout { width: (width * sharpness).ceil(), height: (height * sharpness).ceil() }
  if F64(canvas.width) != layout.width { canvas.width = layout.width }
  if F64(canvas.height) != layout.height { canvas.height = layout.height }
  layout
}
