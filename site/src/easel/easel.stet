// The canvas that's painted on.
import browser
import ./frames
import ./keyboard
import ./pointer

pub view Easel() {
  <canvas
    id="easel"
    role="application"
    aria-label="The sleeping world turtle. The arrow keys move the brush, and Space lowers and lifts it, or blots."
    tabindex="0"
    on.mount={await frames.animate(element)}
    on.pointerdown={pointer.press(event)}
    on.pointermove={pointer.move(event)}
    on.pointerup={pointer.lift(event)}
    on.pointercancel={pointer.cancel(event)}
    on.pointerleave={pointer.leave()}
    on.keydown={keyboard.press(event)}
    on.keyup={keyboard.release(event)}
  ></canvas>
}
