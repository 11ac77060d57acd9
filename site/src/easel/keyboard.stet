// Painting with the keyboard, while the picture has the focus.
import ../painting { Hand }
import ../rules/grid { reach }
import ../rules/vector { Vector }
import ../tools
import ./cursor

// An arrow key moves the brush by three dabs, or by one with Shift.
const long_stride = 36.0
const short_stride = 12.0
const above_the_shell = Vector { y: -480.0 }

pub fn press(event: KeyEvent) {
  if event.ctrl or event.alt or event.meta or painting.holder is some(:pointer(_)) { return }
  stride = if event.shift { short_stride } else { long_stride }
  match event.key {
    "ArrowLeft" => step_cursor(Vector { x: -stride })
    "ArrowRight" => step_cursor(Vector { x: stride })
    "ArrowUp" => step_cursor(Vector { y: -stride })
    "ArrowDown" => step_cursor(Vector { y: stride })
    " " | "Enter" => if not event.repeat { lower_or_lift() }
    "Escape" if painting.holder == Hand.keyboard => painting.drop_stroke()
    else => return
  }

  event.prevent_default()
}

// The cursor appears as soon as Tab has brought the focus here.
pub fn release(event: KeyEvent) {
  if event.key == "Tab" { cursor.move_to(cursor_place()) }
}

fn cursor_place() -> Vector { cursor.place else above_the_shell }

fn step_cursor(step: Vector) {
  place = (cursor_place() + step).limited_to(F64(reach))
  cursor.move_to(place)
  if painting.holder == Hand.keyboard { painting.move_brush(place) }
}

fn lower_or_lift() {
  place = cursor_place()
  cursor.move_to(place)
  if painting.holder == Hand.keyboard { return painting.lift_brush() }
  tools.press(:keyboard, place)
}
