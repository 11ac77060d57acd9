// Where a mouse or a pen is hovering, or the arrow keys have got to.
import ../rules/vector { Vector }
import ../tools

// It's in the view's units. A finger has no cursor.
pub var place: Vector? = none

// The pool that Blot is about to take.
pub live marked = if @place is some(place) { tools.blot_target(place) } else { none }

pub fn move_to(next: Vector) { @place = next }
pub fn hide() { @place = none }
