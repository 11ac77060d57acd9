// How far the turtle has rolled. Angles are whole numbers, so that "lowest" has an exact meaning.
import math { tau }
import ./grid { Point }
import ./vector { Vector }

pub const full_turn = 3600

// In tenths of a degree, clockwise from upright.
pub type Angle = Int where 0 <= it < full_turn

// This many times a sine is fine enough to tell any angle from the next.
const sine_scale = 16_777_216.0

pub fn radians(angle: Int) -> F64 { F64(angle) * tau / F64(full_turn) }

fn scaled(sine: F64) -> Int { (sine * sine_scale).round().to_int_clamped() }

// The direction on the grid that's straight down in the view.
pub fn down(angle: Angle) -> Point {
  Point { x: scaled(radians(angle).sin()), y: scaled(radians(angle).cos()) }
}

// How far below the turtle's middle a point of the grid hangs, times `sine_scale`.
pub fn depth(point: Point, angle: Angle) -> Int {
  direction = down(angle)
  point.x * direction.x + point.y * direction.y
}

// The short way round, which is positive for clockwise. Exactly half a turn goes clockwise.
pub fn turn_between(from: Angle, to: Angle) -> Int {
  claim (from + result).floor_mod(full_turn) == to
  claim -full_turn / 2 < result <= full_turn / 2

  clockwise = (to - from).floor_mod(full_turn)
  if clockwise > full_turn / 2 { clockwise - full_turn } else { clockwise }
}

// Converts between the grid, which turns, and the view, where the calm sea is level at y = 0.
pub type Tilt { sine: F64, cosine: F64 }

pub fn Tilt.new(turned: F64) -> Tilt { Tilt { sine: turned.sin(), cosine: turned.cos() } }

pub fn Tilt.to_view(self, place: Vector) -> Vector {
  Vector { x: place.x * @cosine - place.y * @sine, y: place.x * @sine + place.y * @cosine }
}

pub fn Tilt.to_grid(self, place: Vector) -> Vector {
  Vector { x: place.x * @cosine + place.y * @sine, y: place.y * @cosine - place.x * @sine }
}

pub fn Tilt.view_of_cell(self, index: Int) -> Vector { @to_view(Vector.to(grid.middle_of(index))) }
