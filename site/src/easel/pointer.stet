// Painting with a mouse, a pen or a finger.
import ../art/layout { Layout }
import ../painting { Hand }
import ../rules/vector { Vector }
import ../tools
import ./cursor

var window_size_at_press = (0, 0)

// A press ends the keyboard's stroke, so that a stray Space can't lock the mouse out.
pub fn press(event: PointerEvent) {
  if event.button != 0 { return }
  match painting.holder {
    some(:keyboard) => painting.lift_brush()
    some(:pointer(_)) if not is_painting(event) => {}
    else => {
      @window_size_at_press = Window.size()
      tools.press(:pointer(event.id), place_of(event))
    }
  }
}

pub fn move(event: PointerEvent) {
  if painting.holder == Hand.keyboard { return }
  if event.touch { cursor.hide() } else { cursor.move_to(place_of(event)) }
  drop_stroke_if_resized()
  if is_painting(event) { painting.move_brush(place_of(event)) }
}

pub fn lift(event: PointerEvent) {
  drop_stroke_if_resized()
  if is_painting(event) { painting.lift_brush() }
}

pub fn cancel(event: PointerEvent) {
  if is_painting(event) { painting.drop_stroke() }
}

pub fn leave() {
  if painting.holder != Hand.keyboard { cursor.hide() }
}

// Only the hand that began a stroke can continue it, so a second finger or a palm does nothing.
fn is_painting(event: PointerEvent) -> Bool { painting.holder == Hand.pointer(event.id) }

fn place_of(event: PointerEvent) -> Vector {
  Layout { width: event.width, height: event.height }.to_view(event.x, event.y)
}

// A button that's let go in another window may never be reported.
task drop_stroke_on_blur {
  loop {
    await Window.wait_for(["blur"])
    if painting.holder is some(:pointer(_)) { painting.drop_stroke() }
  }
}

task watch_window_size {
  loop {
    await Window.wait_for(["resize"])
    drop_stroke_if_resized()
  }
}

// The picture has then moved under the pointer. A browser doesn't report a resize until its next
// frame, so a move or a lift has to check too.
fn drop_stroke_if_resized() {
  if painting.holder is some(:pointer(_)) and Window.size() != @window_size_at_press {
    painting.drop_stroke()
  }
}
