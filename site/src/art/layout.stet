// How the view fits on a canvas. The turtle is in the middle, and the sea runs to both edges.
import ../rules/vector { Vector }

// The view shows at least this far in each direction, which leaves a margin round the reach.
const least_extent = 1075.0

// The canvas's size in pixels.
pub data Layout { width: F64, height: F64 }

// Pixels for each of the view's units.
pub fn Layout.scale(self) -> F64 { max(min(@width, @height), 1.0) / (2.0 * least_extent) }

pub fn Layout.to_view(self, x: F64, y: F64) -> Vector {
  Vector { x: x - @width / 2.0, y: y - @height / 2.0 } / @scale()
}

// A little past the bottom right, so that a plate that's out of register still covers the canvas.
pub fn Layout.far_corner(self) -> Vector { @to_view(@width, @height) + Vector { x: 10.0, y: 10.0 } }
