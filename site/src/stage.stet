// What the turtle is seen to be doing. This only acts out what the session has already decided.
import ./rules/roll { Picture, Roll }
import ./rules/swing { ticks_per_second }

// A longer gap between frames, as after a hidden tab, counts as this long.
const longest_frame_seconds = 0.25
const hurried_pace = 8.0

pub var shown = Roll.at_rest(Picture())
var pace = 1.0
var ticks_due = 0.0

pub live is_moving = not @shown.is_over

pub fn play(take roll: Roll) {
  @shown = roll
  @pace = 1.0
  @ticks_due = 0.0
}

// Someone who starts another stroke needn't wait for the roll.
pub fn hurry() { @pace = hurried_pace }

pub fn advance(seconds: F64) {
  if not @is_moving { return }
  @ticks_due += min(seconds * @pace, longest_frame_seconds) * F64(ticks_per_second)
  while @ticks_due >= 1.0 {
    @ticks_due -= 1.0
    @shown.advance()
  }
}
