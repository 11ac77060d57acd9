import ./shapes { box, cup, lines, pooled }

fn picture_of(strokes: [Stroke]) -> Picture {
  var picture = Picture()
  for painted in strokes { picture = picture.after(painted, :solid) }
  picture
}

fn counterweight(x: Int) -> Stroke { lines([(x, 500), (x, 900)], width: :huge) }

test "a loop is dunked by its own weight, and a counterweight brings it up full" {
  dunked = picture_of([box(0, -600)])
  expect dunked.angle == 1800
  raised = dunked.after(counterweight(0), :solid)
  expect (raised.angle, pooled(raised.world), raised.world.sea) == (0, 256, 100_000 - 256)
}

test "a loop whose ends touch only at a corner keeps its water" {
  var picture = picture_of([shapes.pinched_loop(), lines([(0, 300), (0, 920)], width: :huge)])
  expect pooled(picture.world) == 1248
  for x in [-110, 110] {
    picture = picture.after(lines([(x, 600)]), :solid)
    expect pooled(picture.world) == 1248
  }
}

test "a cup that's swung up out of the sea keeps some water, until it's tipped over" {
  raised = picture_of([cup(0, -500), counterweight(0)])
  expect 288 / 4 < pooled(raised.world) <= 288 + 2

  tipped = raised.after(lines([(-350, -850), (350, -850)], width: :huge), :solid)
  expect (tipped.angle, pooled(tipped.world), tipped.world.sea) == (1800, 0, 100_000)
}

test "a big tank with a pinhole drains completely, so a leak can't pass for a cup" {
  (gap, lean) = (each(21, 30), each(0, 60))
  tank =
    lines([(5 - gap, -300), (-700, -600), (-400, -880), (400, -880), (700, -600), (5 + gap, -300)])
  keel = lines([(lean - 400, 800), (lean + 400, 800), (lean, 400), (lean - 400, 800)], width: :huge)
  raised = picture_of([tank, keel])
  expect angle.turn_between(raised.angle, 0).abs() < 150
  tilt = angle.Tilt(angle.radians(raised.angle))
  expect pools.find_all(raised.world)
      .filter(pool => tilt.view_of_cell(pool[0]).y < 0.0)
      .map(pool => pool.size)
    == []
}

test "a tiny pocket under the sea stays wet" {
  world = picture_of([lines([(0, 0), (-376, 0), (0, 152)])]).world
  expect 0 < pooled(world) < smallest_pool
}

// Up to three zigzags, each with four corners anywhere on the grid.
type Scribbles = List<([(i8, i8); 4], stroke.Width)> where it.size <= 3

fn strokes_of(scribbles: Scribbles) -> List<Stroke> {
  scribbles.map(
    ((corners, width)) => lines(corners.map(((x, y)) => (Int(x) * 8, Int(y) * 8)), width: width)
  )
}

test "after any strokes, the water lies still, and no pool has a way down" (scribbles: Scribbles) {
  set_time_limit(5m)
  picture = picture_of(strokes_of(scribbles))
  tilt = angle.Tilt(angle.radians(picture.angle))
  expect picture.world.spray.is_empty()
  for index, cell in picture.world.cells {
    depth = tilt.view_of_cell(index).y
    if depth > 0.01 { expect cell is not :air }
    if depth < -0.01 { expect cell is not :sea }
    if cell is not :pool { continue }
    for step in grid.side_steps {
      if picture.world.at(index + step) is :air {
        expect tilt.view_of_cell(index + step).y < depth + 1.0
      }
    }
  }
}
