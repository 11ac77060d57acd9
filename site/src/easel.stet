// The canvas that's painted on.
import browser
import ./art/layout { Layout }
import ./art/press { Ink, Press }
import ./art/scene { Scene }
import ./rules/roll { Picture, Roll }

// How far out of register the screen is, in the view's units.
const slip = 4.0

pub view Easel() {
  <canvas id="easel" role="img" aria-label="The sleeping world turtle" on.mount={await animate(element)}></canvas>
}

fn animate(canvas: HTMLCanvasElement) {
  paper = canvas.get_context("2d") else return
  press = Press()
  roll = Roll.at_rest(Picture())
  loop {
    now = await Window.next_frame()
    is_calm = Window.matches_media("(prefers-reduced-motion: reduce)")
    scene = Scene { roll, seconds: if is_calm { 0.0 } else { now / 1000.0 } }
    layout = fit(canvas)
    for ink in Ink.all { scene.draw(press.start(ink, layout, slip), ink, layout.far_corner()) }
    press.print(paper, layout)
  }
}

// Gives the canvas a pixel for each of the screen's, short of a size that would be slow to ink.
fn fit(canvas: HTMLCanvasElement) -> Layout {
  (width, height) = (F64(max(canvas.client_width, 1)), F64(max(canvas.client_height, 1)))
  sharpness = min(window.device_pixel_ratio, (4_000_000.0 / (width * height)).sqrt())
  layout = Layout { width: (width * sharpness).ceil(), height: (height * sharpness).ceil() }
  if F64(canvas.width) != layout.width { canvas.width = layout.width }
  if F64(canvas.height) != layout.height { canvas.height = layout.height }
  layout
}
