// Which way up the turtle comes to rest. Each cell of land weighs the same, and nothing else
// counts.
import ./angle { Angle, depth, full_turn }
import ./grid { Point }
import ./world { Cell }

// The sum of the places of all the land, which points from the middle toward its center of weight.
pub fn weight_of(cells: [Cell]) -> Point {
  claim result.x == range_list(0, cells.size)
    .sum(i => if cells[i] is :land(_) { grid.middle_of(i).x } else { 0 })
  claim result.y == range_list(0, cells.size)
    .sum(i => if cells[i] is :land(_) { grid.middle_of(i).y } else { 0 })

  var weight = Point { x: 0, y: 0 }
  for index, cell in cells {
    if cell is :land(_) {
      weight.x += grid.middle_of(index).x
      weight.y += grid.middle_of(index).y
    }
  }

  weight
}

pub spec fn hangs_lowest(weight: Point, angle: Angle) -> Bool {
  every other in 0..full_turn { depth(weight, other) <= depth(weight, angle) }
}

pub fn resting_angle(weight: Point, current: Angle) -> Angle {
  claim hangs_lowest(weight, result)

  // A turtle that's already comfortable is never disturbed.
  claim if hangs_lowest(weight, current) { result == current }

  var best = current
  for angle in 0..full_turn {
    if depth(weight, angle) > depth(weight, best) { best = angle }
  }

  best
}
