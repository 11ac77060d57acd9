// The turtle's path from one angle to another, and the waves that it makes. Both are formulas of
// the tick, so they're the same on every device and at every frame rate.
import math { pi }
import ./angle { Angle, radians, turn_between }

pub const ticks_per_second = 60

// The turtle grunts for this long before it moves.
const grunt_ticks = 14

// The waves travel this many of the grid's units in a tick.
const wave_speed = 22.0

// The height of the swell for a turn of one radian a tick.
const swell_gain = 2300.0

pub data Swing { from: Angle, to: Angle }

pub fn Swing.turn(self) -> Int { turn_between(@from, @to) }

// The turtle and the sea are still from this tick on. Half a turn takes about four seconds.
pub fn Swing.last_tick(self) -> Int { grunt_ticks + 80 + @turn().abs() / 12 }

fn Swing.progress(self, tick: F64) -> F64 {
  ((tick - F64(grunt_ticks)) / F64(@last_tick() - grunt_ticks)).clamp(0.0, 1.0)
}

// Falls from 1 to 0, mostly near the end, so that a motion dies out exactly on time.
fn fade(progress: F64) -> F64 { (1.0 - progress.powi(4)).powi(2) }

// The turtle's angle in radians. It swings a little too far and comes back, like a pendulum.
pub fn Swing.turned_at(self, tick: F64) -> F64 {
  (damping, pace) = (5.0, 2.5 * pi)
  progress = @progress(tick)
  wobble = (pace * progress).cos() + damping / pace * (pace * progress).sin()
  left_to_go = (-damping * progress).exp() * wobble * fade(progress)
  radians(@to) - radians(@turn()) * left_to_go
}

// How many radians the turtle has turned since the tick before.
pub fn Swing.speed_at(self, tick: F64) -> F64 { @turned_at(tick) - @turned_at(tick - 1.0) }

// The y of the sea's surface at an x of the view. The sea heaps up on the side that's rising and
// dips on the other, and both waves travel outward.
pub fn Swing.sea_level(self, x: F64, tick: F64) -> F64 {
  made_at = tick - x.abs() / wave_speed
  chop = 1.0 + 0.3 * (made_at * 0.36).sin()
  swell_gain * @speed_at(made_at) * chop * (x / 300.0).tanh() * fade(@progress(tick))
}
