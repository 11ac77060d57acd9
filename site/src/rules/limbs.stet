// The head, flippers and tail, at rest on the grid. They twitch, so they hold no water.
import ./vector { Vector }

// The outline is measured from the joint. It's a chain of cubic Bézier curves, each given as the
// x and y of two control points and an end, and a straight line closes it.
pub data Limb { joint: Vector, start: Vector, curves: List<[F64; 6]> }

pub const head = Limb {
  joint: Vector { x: 240.0, y: 12.0 },
  start: Vector { x: -30.0, y: -18.0 },
  curves: [
    [20.0, -25.0, 30.0, -60.0, 55.0, -95.0],
    [85.0, -135.0, 165.0, -130.0, 200.0, -85.0],
    [225.0, -55.0, 215.0, -12.0, 165.0, -2.0],
    [120.0, 6.0, 85.0, 10.0, 60.0, 35.0],
    [35.0, 58.0, 0.0, 62.0, -40.0, 55.0],
  ],
}

pub const front_flipper = Limb {
  joint: Vector { x: 160.0, y: 75.0 },
  start: Vector { x: 35.0, y: -25.0 },
  curves: [
    [70.0, 50.0, 20.0, 160.0, -125.0, 205.0],
    [-140.0, 208.0, -142.0, 198.0, -132.0, 188.0],
    [-70.0, 125.0, -50.0, 60.0, -45.0, -25.0],
  ],
}

pub const back_flipper = Limb {
  joint: Vector { x: -165.0, y: 70.0 },
  start: Vector { x: 35.0, y: -15.0 },
  curves: [
    [25.0, 55.0, -40.0, 115.0, -135.0, 118.0],
    [-148.0, 116.0, -146.0, 104.0, -136.0, 96.0],
    [-85.0, 60.0, -60.0, 25.0, -45.0, -30.0],
  ],
}

pub const tail = Limb {
  joint: Vector { x: -262.0, y: 8.0 },
  start: Vector { x: 15.0, y: -18.0 },
  curves: [[-25.0, -12.0, -55.0, -22.0, -82.0, -42.0], [-72.0, 2.0, -35.0, 30.0, 15.0, 28.0]],
}

// This many straight lines keep within one of the grid's units of a curve.
const lines_per_curve = 16

const outlines = [head, front_flipper, back_flipper, tail].map(limb => limb.corners())

// Whether there's a limb at this place on the grid, and the shell doesn't cover it.
pub fn show_at(place: Vector) -> Bool {
  not place.rounded().is_on_shell() and outlines.any(corners => surround(corners, place))
}

fn Limb.corners(self) -> List<Vector> {
  var corners: List<Vector> = [@start]
  for curve in @curves {
    from = corners[corners.size - 1]
    first = Vector { x: curve[0], y: curve[1] }
    second = Vector { x: curve[2], y: curve[3] }
    to = Vector { x: curve[4], y: curve[5] }
    for line in 1..=lines_per_curve {
      done = F64(line) / F64(lines_per_curve)
      left = 1.0 - done
      pull = (first * left + second * done) * (3.0 * left * done)
      corners.push(from * (left * left * left) + pull + to * (done * done * done))
    }
  }

  corners.map(corner => @joint + corner)
}

// From inside, a line to the right crosses an odd number of sides.
fn surround(corners: [Vector], place: Vector) -> Bool {
  var crossings = 0
  for at, from in corners {
    to = corners[(at + 1) % corners.size]
    if (from.y > place.y) == (to.y > place.y) { continue }
    if place.x < from.x + (to.x - from.x) * (place.y - from.y) / (to.y - from.y) { crossings += 1 }
  }

  crossings % 2 == 1
}
