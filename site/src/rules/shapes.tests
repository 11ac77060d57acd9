// Strokes and measures that several files' tests share.
import ./grid { Point }
import ./sheet { Mode, Sheet }
import ./stroke { Stroke, Width }
import ./vector { Vector }
import ./world { World }

// A stroke of straight lines from corner to corner.
pub fn lines(corners: [(Int, Int)], width: Width = :fine) -> Stroke {
  places = corners.map(((x, y)) => Vector.to(Point { x, y }))
  var dabs: List<Point> = [places[0].rounded()]
  for at in 1..places.size {
    line = places[at] - places[at - 1]
    steps = (line.length() / 10.0).ceil().to_int_clamped()
    for step in 1..=steps {
      dabs.push((places[at - 1] + line * (F64(step) / F64(steps))).rounded())
    }
  }

  Stroke { width, dabs }
}

// A square cup that opens toward negative y. It's 16 cells wide inside, and its walls rise 18 cells
// from its floor to their rounded tips, so it holds 288 drops and two more in those roundings.
pub fn cup(x: Int, y: Int) -> Stroke {
  lines([(x - 100, y - 180), (x - 100, y), (x + 100, y), (x + 100, y - 180)])
}

// A closed square, with 16 by 16 cells inside.
pub fn box(x: Int, y: Int) -> Stroke {
  (left, right, top, bottom) = (x - 100, x + 100, y - 100, y + 100)
  lines([(left, top), (right, top), (right, bottom), (left, bottom), (left, top)])
}

// A loop whose ends touch only at the corner of a cell, the one at (20, -410). It has 1,248 cells
// inside.
pub fn pinched_loop() -> Stroke {
  around = lines([(0, -400), (-200, -400), (-200, -800), (200, -800), (200, -431)])
  Stroke { width: :fine, dabs: around.dabs + lines([(202, -431), (32, -431)]).dabs }
}

// The turtle hasn't rolled, and there's no water on the grid.
pub fn dry_world(strokes: [Stroke]) -> World {
  var world = World()
  for drawn in strokes { stroke.paint(edit world, drawn, :solid) }
  world
}

pub fn pooled(world: World) -> Int { world.cells.count(cell => cell is :pool) }

pub fn index_of(x: Int, y: Int) -> Int {
  grid.index_at(Point { x, y }) else panic("the point is off the grid")
}

pub fn sheet_of(mode: Mode, strokes: [Stroke]) -> Sheet {
  var sheet = Sheet(mode)
  for painted in strokes {
    sheet = sheet.after(painted) else panic("the stroke was refused")
  }

  sheet
}
