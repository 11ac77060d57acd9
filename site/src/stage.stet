// What the turtle is seen to be doing. This only acts out what the session has already decided.
import ./rules/roll { Picture, Roll }
import ./rules/sheet { Sheet }
import ./rules/step { Step }
import ./rules/stroke { Stroke }
import ./rules/swing { ticks_per_second }

// A longer gap between frames, as after a hidden tab, counts as this long.
const longest_frame_seconds = 0.25
const hurried_pace = 8.0

// A rewind shows one tick in this many, so it's that much quicker than the roll.
const rewind_stride = 3

type Act = resting | rolling(outcome: Sheet) | rewinding(film: List<Roll>)

var act = Act.resting
var pace = 1.0
var ticks_due = 0.0

// The sheet without the step that's being acted out, if there is one.
pub var sheet = Sheet(:solo)
pub var shown = Roll.at_rest(Picture())

// The strokes that the step turns into land.
pub var moving_strokes: List<Stroke> = []
pub live is_moving = not @moving_strokes.is_empty()

pub fn rest(take settled: Sheet) {
  @shown = Roll.at_rest(settled.picture)
  begin(:resting, settled, [])
}

// A step that adds no land has no roll.
pub fn play(take before: Sheet, step: Step, outcome: Sheet) {
  landed = before.landed_by(step)
  if landed.is_empty() { return rest(outcome) }
  @shown = before.roll_for(landed)
  begin(:rolling(outcome), before, landed)
}

// The same stroke always gives the same roll, so the roll is run again and shown backward. One that
// hasn't finished turns back from where it is.
pub fn rewind(take before: Sheet, undone: Step) {
  landed = before.landed_by(undone)
  if landed.is_empty() { return rest(before) }
  last_tick = if @act is :rolling(_) { @shown.tick } else { Int.max_value() }
  var roll = before.roll_for(landed), film = List<Roll>()
  while not roll.is_over and roll.tick <= last_tick {
    if roll.tick % rewind_stride == 0 { film.push(copy roll) }
    roll.advance()
  }

  @shown = roll
  begin(:rewinding(film), before, landed)
}

fn begin(take next: Act, take settled: Sheet, take moving: List<Stroke>) {
  @act = next
  @sheet = settled
  @moving_strokes = moving
  @pace = 1.0
  @ticks_due = 0.0
}

// Someone who starts another stroke needn't wait for the roll.
pub fn hurry() { @pace = hurried_pace }

pub fn advance(seconds: F64) {
  if @act is :resting { return }
  @ticks_due += min(seconds * @pace, longest_frame_seconds) * F64(ticks_per_second)
  while @ticks_due >= 1.0 {
    @ticks_due -= 1.0
    if show_next_tick() is some(settled) { finish(@shown, @moving_strokes, settled) }
  }
}

// Once the act is over, this returns the sheet that it leads to.
fn show_next_tick() -> Sheet? {
  match edit @act {
    :resting => {}
    :rolling(outcome) => {
      @shown.advance()
      if @shown.is_over { return outcome }
    }
    :rewinding(film) => @shown = film.pop() else return @sheet
  }

  none
}

// Jumping to the sheet's picture would hide an act that ended anywhere else, so every page test
// checks the last frame, cell by cell.
fn finish(last_frame: Roll, moving: [Stroke], settled: Sheet) {
  tested claim leads_to(last_frame, moving, settled)

  rest(settled)
}

// A roll ends on its outcome, and a rewind where the roll began.
fn leads_to(last_frame: Roll, moving: [Stroke], settled: Sheet) -> Bool {
  if last_frame.is_over {
    return last_frame.world == settled.picture.world
      and last_frame.swing.to == settled.picture.angle
  }

  not moving.is_empty() and last_frame == settled.roll_for(moving)
}
