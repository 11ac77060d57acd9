// The canvas that's painted on.
import browser
import ./art/guides
import ./art/layout { Layout }
import ./art/press { Ink, Pen, Press, offset_of }
import ./art/scene { Scene }
import ./painting { Hand }
import ./rules/balance { weight_of }
import ./rules/grid { reach }
import ./rules/vector { Vector }
import ./session
import ./stage
import ./tools

// How far out of register the screen is, in the view's units.
const slip = 4.0

// An arrow key moves the brush by three dabs, or by one with Shift.
const long_stride = 36.0
const short_stride = 12.0
const above_the_shell = Vector { y: -480.0 }

var window_size_at_press = (0, 0)

// Where a mouse or a pen is hovering, or the arrow keys have got to, in the view.
var cursor: Vector? = none

// The pool that Blot is about to take.
pub live marked = if @cursor is some(cursor) { tools.blot_target(cursor) } else { none }

// While Hold is on, the weight on the ring stays on show between strokes.
live held_weight = if session.game.is_holding and not session.is_repainting {
  weight_of(session.game.sheet().inked_world().cells)
} else {
  none
}

pub view Easel() {
  <canvas
    id="easel"
    role="application"
    aria-label="The sleeping world turtle. The arrow keys move the brush, and Space lowers and lifts it, or blots."
    tabindex="0"
    on.mount={await animate(element)}
    on.pointerdown={press_pointer(event)}
    on.pointermove={move_pointer(event)}
    on.pointerup={lift_pointer(event)}
    on.pointercancel={if is_painting(event) { painting.drop_stroke() }}
    on.pointerleave={if painting.holder != Hand.keyboard { @cursor = none }}
    on.keydown={press_key(event)}
    on.keyup={if event.key == "Tab" { @cursor = @cursor else above_the_shell }}
  ></canvas>
}

// A button that's let go in another window may never be reported.
task drop_stroke_on_blur {
  loop {
    await Window.wait_for(["blur"])
    if painting.holder is some(:pointer(_)) { painting.drop_stroke() }
  }
}

task watch_window_size {
  loop {
    await Window.wait_for(["resize"])
    drop_stroke_if_resized()
  }
}

// The picture has then moved under the pointer. A browser doesn't report a resize until its next
// frame, so a move or a lift has to check too.
fn drop_stroke_if_resized() {
  if painting.holder is some(:pointer(_)) and Window.size() != @window_size_at_press {
    painting.drop_stroke()
  }
}

// Only the hand that began a stroke can continue it, so a second finger or a palm does nothing.
fn is_painting(event: PointerEvent) -> Bool { painting.holder == Hand.pointer(event.id) }

// A press ends the keyboard's stroke, so that a stray Space can't lock the mouse out.
fn press_pointer(event: PointerEvent) {
  if event.button != 0 { return }
  if painting.holder == Hand.keyboard {
    painting.lift_brush()
  } else if painting.holder is none | some(:show_me) or is_painting(event) {
    @window_size_at_press = Window.size()
    tools.press(:pointer(event.id), place_of(event))
  }
}

fn move_pointer(event: PointerEvent) {
  if painting.holder == Hand.keyboard { return }
  @cursor = if event.touch { none } else { place_of(event) }
  drop_stroke_if_resized()
  if is_painting(event) { painting.move_brush(place_of(event)) }
}

fn lift_pointer(event: PointerEvent) {
  drop_stroke_if_resized()
  if is_painting(event) { painting.lift_brush() }
}

fn press_key(event: KeyEvent) {
  if event.ctrl or event.alt or event.meta or painting.holder is some(:pointer(_)) { return }
  stride = if event.shift { short_stride } else { long_stride }
  match event.key {
    "ArrowLeft" => step_cursor(Vector { x: -stride })
    "ArrowRight" => step_cursor(Vector { x: stride })
    "ArrowUp" => step_cursor(Vector { y: -stride })
    "ArrowDown" => step_cursor(Vector { y: stride })
    " " | "Enter" => if not event.repeat { lower_or_lift() }
    "Escape" if painting.holder == Hand.keyboard => painting.drop_stroke()
    else => return
  }

  event.prevent_default()
}

fn step_cursor(step: Vector) {
  place = ((@cursor else above_the_shell) + step).limited_to(F64(reach))
  @cursor = place
  if painting.holder == Hand.keyboard { painting.move_brush(place) }
}

fn lower_or_lift() {
  place = @cursor else above_the_shell
  @cursor = place
  if painting.holder == Hand.keyboard {
    painting.lift_brush()
  } else {
    tools.press(:keyboard, place)
  }
}

fn place_of(event: PointerEvent) -> Vector {
  Layout { width: event.width, height: event.height }.to_view(event.x, event.y)
}

fn animate(canvas: HTMLCanvasElement) {
  paper = canvas.get_context("2d") else return
  press = Press()
  var last_frame = 0.0
  loop {
    now = await Window.next_frame() / 1000.0
    stage.advance(now - last_frame)
    last_frame = now

    seconds = if Window.matches_media("(prefers-reduced-motion: reduce)") { 0.0 } else { now }
    layout = fit(canvas)
    for ink in Ink.all {
      draw_plate(press.start(ink, layout, slip), ink, layout, seconds)
    }

    press.print(paper, layout)
  }
}

fn draw_plate(pen: Pen, ink: Ink, layout: Layout, seconds: F64) {
  scene = Scene {
    roll: stage.shown,
    sheet: stage.sheet,
    moving_strokes: stage.moving_strokes,
    seconds,
    slip: offset_of(slip),
    has_ring: true,
  }

  scene.draw(pen, ink, layout.far_corner())
  if painting.grip is some(grip) {
    guides.draw_brush_stroke(pen, ink, grip.brush.stroke, session.game.sheet())
    guides.draw_plumb(pen, grip.brush.weight, session.game.sheet())
  } else if @held_weight is some(weight) {
    guides.draw_plumb(pen, weight, session.game.sheet())
  }

  if tools.is_mirroring { guides.draw_mirror_line(pen) }
  if ink == :pink and session.is_first_stroke { guides.draw_suggestion(pen) }

  if @marked is some(marked) { guides.draw_mark(pen, ink, marked, session.game.sheet()) }
  place = @cursor else return
  if tools.is_blotting and not painting.is_brush_down {
    guides.draw_blotter(pen, place)
  } else {
    guides.draw_cursor(pen, place, tools.width)
    if tools.is_mirroring { guides.draw_cursor(pen, place.mirrored(), tools.width) }
  }
}

// Gives the canvas a pixel for each of the screen's, short of a size that would be slow to ink.
fn fit(canvas: HTMLCanvasElement) -> Layout {
  (width, height) = (F64(max(canvas.client_width, 1)), F64(max(canvas.client_height, 1)))
  sharpness = min(window.device_pixel_ratio, (4_000_000.0 / (width * height)).sqrt())
  layout = Layout { width: (width * sharpness).ceil(), height: (height * sharpness).ceil() }
  if F64(canvas.width) != layout.width { canvas.width = layout.width }
  if F64(canvas.height) != layout.height { canvas.height = layout.height }
  layout
}
