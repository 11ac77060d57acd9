import ./shapes { box, cup, keel, lines, pooled, roof }

fn picture_of(strokes: [Stroke]) -> Picture {
  var picture = Picture()
  for painted in strokes { picture = picture.after([painted], :solid) }
  picture
}

test "a loop is dunked by its own weight, and a keel brings it up full" {
  dunked = picture_of([box(0, -600)])
  expect dunked.angle == 1800
  raised = dunked.after([keel()], :solid)
  expect (raised.angle, pooled(raised.world), raised.world.sea) == (0, 256, 100_000 - 256)
}

test "loops of other shapes come up full too" {
  triangle = lines([(-200, -500), (230, -560), (-40, -830), (-200, -500)])
  bow_tie = lines([(-200, -800), (200, -500), (200, -800), (-200, -500), (-200, -800)])
  arch = lines([(-150, -150), (0, -600), (150, -150)], width: :bold)
  raised = picture_of([each(triangle, bow_tie, arch), keel()])
  expect angle.turn_between(raised.angle, 0).abs() < 100
  rooms = shapes.closed_loops(raised.world)
  expect rooms.sum(inside => inside.size) > 200
  for inside in rooms { expect shapes.pooled_in(raised.world, inside) == inside.size }
}

test "hollows that are rocked about, but never go under, stay dry" {
  rocked = picture_of([
    lines([(-400, 800), (400, 800)], width: :huge),
    box(-150, -600),
    cup(150, -500),
    lines([(800, 100), (800, -100)], width: :huge),
  ])
  expect 150 < rocked.angle < 450
  expect (pooled(rocked.world), rocked.world.sea) == (0, 100_000)
}

test "an open cup that's rocked gently keeps every drop" {
  raised = picture_of([cup(0, -500), keel()])
  rocked = raised.after([lines([(900, 100)], width: :bold)], :solid)
  expect rocked.angle > 20 and pooled(raised.world) > 0
  expect (pooled(rocked.world), rocked.world.sea) == (pooled(raised.world), raised.world.sea)
}

test "water that's poured from high above an open cup all gets there" {
  var world = shapes.dry_world([cup(0, -400)])
  shapes.pour_in(edit world, -30, -800, 30, -700)
  var roll = Roll { world, swing: Swing { from: 0, to: 0 } }
  while not roll.is_over { roll.advance() }
  expect pools.find_all(roll.world).map(pool => pool.size) == [60]
}

test "a loop whose ends touch only at a corner keeps its water" {
  var picture = picture_of([shapes.pinched_loop(), lines([(0, 300), (0, 920)], width: :huge)])
  expect pooled(picture.world) == 1248
  for x in [-110, 110] {
    picture = picture.after([lines([(x, 600)])], :solid)
    expect pooled(picture.world) == 1248
  }
}

test "a cup that's swung up out of the sea keeps some water, until it's tipped over" {
  raised = picture_of([cup(0, -500), keel()])
  expect 288 / 4 < pooled(raised.world) <= 288 + 2

  tipped = raised.after([roof()], :solid)
  expect (tipped.angle, pooled(tipped.world), tipped.world.sea) == (1800, 0, 100_000)
}

test "a big tank with a pinhole drains completely, so a leak can't pass for a cup" {
  (gap, lean) = (each(21, 30), each(0, 60))
  tank =
    lines([(5 - gap, -300), (-700, -600), (-400, -880), (400, -880), (700, -600), (5 + gap, -300)])
  ballast =
    lines([(lean - 400, 800), (lean + 400, 800), (lean, 400), (lean - 400, 800)], width: :huge)
  raised = picture_of([tank, ballast])
  expect angle.turn_between(raised.angle, 0).abs() < 150
  tilt = angle.Tilt(angle.radians(raised.angle))
  expect pools.find_all(raised.world)
      .filter(pool => tilt.view_of_cell(pool[0]).y < 0.0)
      .map(pool => pool.size)
    == []
}

test "a tiny pocket under the sea stays wet" {
  world = picture_of([lines([(0, 0), (-376, 0), (0, 152)])]).world
  expect 0 < pooled(world) < pools.smallest_pool
}

// The last tick of a roll that has run out of time.
fn cut_off(take world: World) -> World {
  swing = Swing { from: 0, to: 0 }
  var roll = Roll { world, swing, tick: swing.last_tick() + max_draining_ticks }
  roll.advance()
  expect roll.is_over
  roll.world
}

test "five drops run off from a cup, and six stay" {
  (drops, kept) = each((5, 0), (6, 6))
  var world = shapes.dry_world([cup(0, -500)])
  shapes.pour_in(edit world, 0, -530, 10 * drops, -520)
  expect pooled(cut_off(world)) == kept
}

test "a closed loop keeps even a bead, and a drop that's in the air when the roll is cut off" {
  var world = shapes.dry_world([box(0, -600)])
  shapes.pour_in(edit world, 0, -530, 30, -520)
  shapes.drip(edit world, 5, -655)
  shapes.drip(edit world, 505, -655)
  after = cut_off(world)
  expect (shapes.pooled_in(after, shapes.closed_loops(after)[0]), after.sea) == (4, 100_000 - 4)
}

test "a loop that's drawn across the surface shuts in its part of the sea at once" {
  world = Roll(Picture(), [box(600, 0)], :solid).world
  expect pooled(world) == 16 * 8
}

// Up to three zigzags, each with four corners anywhere on the grid.
type Scribbles = List<([(i8, i8); 4], stroke.Width)> where it.size <= 3

fn strokes_of(scribbles: Scribbles) -> List<Stroke> {
  scribbles.map(
    ((corners, width)) => lines(corners.map(((x, y)) => (Int(x) * 8, Int(y) * 8)), width: width)
  )
}

test "after any strokes, the water lies still, and no pool has a way down" (scribbles: Scribbles) {
  set_time_limit(5m)
  picture = picture_of(strokes_of(scribbles))
  tilt = angle.Tilt(angle.radians(picture.angle))
  expect picture.world.spray.is_empty()
  for index, cell in picture.world.cells {
    depth = tilt.view_of_cell(index).y
    if depth > 0.01 { expect cell is not :air }
    if depth < -0.01 { expect cell is not :sea }
    if cell is not :pool { continue }
    for step in grid.side_steps {
      if picture.world.at(index + step) is :air {
        expect tilt.view_of_cell(index + step).y < depth + 1.0
      }
    }
  }
}

// Follows each roll a tick at a time, and counts the drops in each loop's pools and in its air.
fn expect_loops_to_keep_their_water(strokes: [Stroke]) {
  var picture = Picture()
  for painted in strokes {
    var roll = Roll(picture, [painted], :solid)
    loops = shapes.closed_loops(roll.world)
    var held = loops.map(inside => shapes.pooled_in(picture.world, inside))
    while not roll.is_over {
      roll.advance()
      for drop in roll.world.spray {
        expect drop.place.cell_index() == drop.cell
          or (drop.place.cell_index() == -1 and not grid.is_inner(drop.cell))
      }

      for number, inside in loops {
        flying = roll.world.spray.count(drop => inside.has(drop.place.cell_index()))
        drops = min(shapes.pooled_in(roll.world, inside) + flying, inside.size)
        expect drops >= held[number]
        held[number] = drops
      }
    }

    expect roll.tick < roll.swing.last_tick() + max_draining_ticks
    picture = Picture { angle: roll.swing.to, world: roll.world }
  }
}

test "no closed loop ever loses a drop, and no roll has to be cut off" (scribbles: Scribbles) {
  set_time_limit(5m)
  expect_loops_to_keep_their_water(strokes_of(scribbles))
}

test "a scribbled loop that's partly full doesn't lose the beads on its walls" {
  expect_loops_to_keep_their_water([
    lines([(44, 210), (-272, 301), (182, 446), (-199, 91)]),
    lines([(757, 235), (135, 303), (531, 529), (638, 702)], width: :bold),
  ])
}

// A roll depends on nothing but how it starts.
test "strokes that land together roll as one, in any order" (scribbles: Scribbles, cut: u8) {
  set_time_limit(5m)
  dabs = strokes_of(scribbles).flat_map(painted => painted.dabs)
  pieces = dabs.chunks(Int(cut) + 1).map(piece => Stroke { width: :bold, dabs: piece })
  expect Roll(Picture(), pieces.reversed(), :solid)
    == Roll(Picture(), [Stroke { width: :bold, dabs }], :solid)
}
