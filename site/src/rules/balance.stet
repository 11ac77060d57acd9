// Which way up the turtle comes to rest. Each cell of land weighs the same, and nothing else
// counts.
import ./angle { Angle, depth, down, full_turn }
import ./grid { Point }
import ./world { Cell, World, has_same_land }

part proofs/balance

// The sum of the places of all the land, which points from the middle toward its center of weight.
pub fn weight_of(cells: [Cell]) -> Point {
  claim result.x == total_x(cells) and result.y == total_y(cells)

  var weight = Point { x: 0, y: 0 }
  for index, cell in cells {
    if cell is :land(_) {
      weight.x += grid.middle_of(index).x
      weight.y += grid.middle_of(index).y
    }
  }

  weight
}

pub fn resting_angle(weight: Point, current: Angle) -> Angle {
  claim is_lowest(weight.x, weight.y, result)

  // A turtle that's already comfortable is never disturbed.
  claim if is_lowest(weight.x, weight.y, current) { result == current }

  var best = current
  for angle in 0..full_turn {
    if depth(weight, angle) > depth(weight, best) { best = angle }
  }

  best
}

// No other angle would put the land's center of weight any lower.
pub spec fn hangs_lowest(world: World, angle: Angle) -> Bool {
  is_lowest(total_x(world.cells), total_y(world.cells), angle)
}

spec fn is_lowest(x: Int, y: Int, angle: Angle) -> Bool {
  every other in 0..full_turn {
    x * down(other).x + y * down(other).y <= x * down(angle).x + y * down(angle).y
  }
}

spec fn total_x(cells: [Cell]) -> Int {
  range_list(0, cells.size).sum(i => if cells[i] is :land(_) { grid.middle_of(i).x } else { 0 })
}

spec fn total_y(cells: [Cell]) -> Int {
  range_list(0, cells.size).sum(i => if cells[i] is :land(_) { grid.middle_of(i).y } else { 0 })
}
