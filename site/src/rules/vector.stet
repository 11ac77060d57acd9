import ./grid { Point }

// A place or a velocity that needn't be whole, in the grid's units.
pub data Vector { x: F64 = 0.0, y: F64 = 0.0 }
pub Vector is vector

pub fn Vector.to(point: Point) -> Vector { Vector { x: F64(point.x), y: F64(point.y) } }

pub fn Vector.length(self) -> F64 { (@x * @x + @y * @y).sqrt() }

pub fn Vector.rounded(self) -> Point {
  Point { x: @x.round().to_int_clamped(), y: @y.round().to_int_clamped() }
}

// For a place in the view, this is at the same height, and as far on the other side of the middle.
pub fn Vector.mirrored(self) -> Vector { Vector { x: -@x, y: @y } }

pub fn Vector.limited_to(self, length: F64) -> Vector {
  if @length() > length { self * (length / @length()) } else { self }
}

// A place off the grid gets an index that's off it too, where `World.at` finds the sea.
pub fn Vector.cell_index(self) -> Int { grid.index_at(@rounded()) else -1 }
