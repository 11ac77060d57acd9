// Strokes and measures that several files' tests share.
import ./game { Game }
import ./grid { Point }
import ./recipe { Recipe }
import ./sheet { Mode, Sheet }
import ./stroke { Stroke, Width }
import ./vector { Vector }
import ./world { Drop, World }

// A stroke of straight lines from corner to corner.
pub fn lines(corners: [(Int, Int)], width: Width = :fine) -> Stroke {
  places = corners.map(((x, y)) => Vector.to(Point { x, y }))
  var dabs: List<Point> = [places[0].rounded()]
  for at in 1..places.size {
    line = places[at] - places[at - 1]
    steps = (line.length() / 10.0).ceil().to_int_clamped()
    for step in 1..=steps {
      dabs.push((places[at - 1] + line * (F64(step) / F64(steps))).rounded())
    }
  }

  Stroke { width, dabs }
}

// The stroke with its twins, as they'd be on an upright turtle.
pub fn mirrored(half: Stroke) -> Stroke {
  Stroke { ..half, twins: half.dabs.map(dab => Point { x: -dab.x, y: dab.y }) }
}

// A square cup that opens toward negative y. It's 16 cells wide inside, and its walls rise 18 cells
// from its floor to their rounded tips, so it holds 288 drops and two more in those roundings.
pub fn cup(x: Int, y: Int) -> Stroke {
  lines([(x - 100, y - 180), (x - 100, y), (x + 100, y), (x + 100, y - 180)])
}

// A closed square, with 16 by 16 cells inside.
pub fn box(x: Int, y: Int) -> Stroke {
  (left, right, top, bottom) = (x - 100, x + 100, y - 100, y + 100)
  lines([(left, top), (right, top), (right, bottom), (left, bottom), (left, top)])
}

// A keel below the turtle outweighs a cup or a box on its back, and a roof outweighs the keel.
// These and a pebble are balanced from left to right, so they only ever cause half turns.
pub fn keel() -> Stroke { lines([(0, 500), (0, 900)], width: :huge) }
pub fn roof() -> Stroke { lines([(-350, -850), (350, -850)], width: :huge) }
pub fn pebble(y: Int) -> Stroke { lines([(0, y)]) }

// A loop whose ends touch only at the corner of a cell, the one at (20, -410). It has 1,248 cells
// inside.
pub fn pinched_loop() -> Stroke {
  around = lines([(0, -400), (-200, -400), (-200, -800), (200, -800), (200, -431)])
  Stroke { width: :fine, dabs: around.dabs + lines([(202, -431), (32, -431)]).dabs }
}

// The turtle hasn't rolled, and there's no water on the grid.
pub fn dry_world(strokes: [Stroke]) -> World {
  var world = World()
  stroke.paint(edit world, strokes, :solid)
  world
}

pub fn pooled(world: World) -> Int { world.cells.count(cell => cell is :pool) }

// The cells inside each closed loop, found a cell at a time and with none of the rules' code.
pub fn closed_loops(world: World) -> List<List<Int>> {
  var is_done = world.cells.map(cell => cell is :shell | :land(_)), rooms = List<List<Int>>()
  for start in 0..is_done.size {
    if is_done[start] { continue }
    var room = List<Int>(), waiting: List<(Int, Int)> = [(start / 206, start % 206)]
    while waiting.pop() is some((row, column)) {
      index = row * 206 + column
      if not (0 <= row < 206 and 0 <= column < 206) or is_done[index] { continue }
      is_done[index] = true
      room.push(index)
      waiting.extend([(row - 1, column), (row + 1, column), (row, column - 1), (row, column + 1)])
    }

    // The first cell is in a corner of the grid, so its room is the outdoors.
    if start > 0 { rooms.push(room) }
  }

  rooms
}

pub fn pooled_in(world: World, cells: [Int]) -> Int {
  cells.count(index => world.at(index) is :pool)
}

// Fills a rectangle of cells, whose corners are given in the grid's units.
pub fn pour_in(edit world: World, left: Int, top: Int, right: Int, bottom: Int) {
  for y in top..bottom by 10 {
    for x in left..right by 10 { world.fill(index_of(x, y), :pool) }
  }
}

pub fn drop_at(x: Int, y: Int, velocity: Vector = Vector {}) -> Drop {
  place = Vector.to(Point { x, y })
  Drop { place, cell: place.cell_index(), velocity }
}

// Takes a drop from the sea, and lets it go in the air.
pub fn drip(edit world: World, x: Int, y: Int) {
  world.fill(index_of(x, y), :pool)
  world.spill(index_of(x, y), drop_at(x, y))
}

pub fn index_of(x: Int, y: Int) -> Int {
  grid.index_at(Point { x, y }) else panic("the point is off the grid")
}

pub fn recipe_of(mode: Mode, strokes: [Stroke]) -> Recipe {
  Recipe { mode, steps: strokes.map(painted => :stroke(painted)) }
}

pub fn sheet_of(mode: Mode, strokes: [Stroke]) -> Sheet {
  var sheet = Sheet(mode)
  for painted in strokes {
    sheet = sheet.after_stroke(painted) else panic("the stroke was refused")
  }

  sheet
}

pub fn repainted(take game: Game) -> Game {
  while game.is_repainting() { game.repaint_a_step() }
  game
}
