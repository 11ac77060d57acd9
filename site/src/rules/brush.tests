import ./shapes { keel, lines, pebble, sheet_of }
import ./world { World }

fn dragged(pointers: [(F64, F64)], sheet: Sheet) -> List<(Int, Int)> {
  var brush = Brush(sheet, :fine)
  for (x, y) in pointers { brush.drag_to(Vector { x, y }) }
  brush.stroke.dabs.map(dab => (dab.x, dab.y))
}

test "a quick move leaves no gaps, and a tremble leaves no dabs" {
  expect dragged([(0.0, -500.0), (40.0, -500.0), (38.0, -503.0)], Sheet(:solo))
    == [(0, -500), (12, -500), (24, -500), (36, -500)]
}

test "the brush stops at the ring" {
  expect dragged([(0.0, -958.0), (0.0, -5000.0)], Sheet(:solo)) == [(0, -958), (0, -970), (0, -982)]
}

test "ink lands under the pointer when the turtle lies on its side" {
  expect dragged([(0.0, -700.0)], sheet_of(:solo, [lines([(500, 0)])])) == [(-700, 0)]
}

test "ink runs out only in a match" {
  (mode, dabs) = each((sheet.Mode.solo, 121), (sheet.Mode.duel, 110))
  expect dragged([(-720.0, -400.0), (720.0, -400.0)], Sheet(mode)).size == dabs
}

test "the brush crosses its own land, but stops at the rival's" {
  (mode, end) = each((sheet.Mode.solo, 120), (sheet.Mode.duel, -36))
  finned = sheet_of(mode, [lines([(0, 300), (0, 900)])])
  expect dragged([(-120.0, 600.0), (120.0, 600.0)], finned).last() == some((end, 600))
}

test "the brush foresees the weight of a stroke that crosses the shell, old land and itself" {
  finned = sheet_of(:solo, [lines([(0, 300), (0, 900)])])
  var brush = Brush(finned, :bold)
  for (x, y) in [(0.0, 0.0), (300.0, 600.0), (-300.0, 600.0), (700.0, -100.0)] {
    brush.drag_to(Vector { x, y })
  }

  expect brush.weight == weight_of(finned.roll_for([brush.stroke]).world.cells)
}

test "the brush counts wet ink in the weight, and only once where it goes over it" {
  wet = lines([(300, -300), (300, -700)])
  held = Sheet(:solo).after_wet_stroke(wet) else panic("the stroke is new")
  var brush = Brush(held, :bold)
  for x in [400.0, -200.0] { brush.drag_to(Vector { x, y: -500.0 }) }
  expect brush.weight == weight_of(shapes.dry_world([wet, brush.stroke]).cells)
}

fn is_cup_sealed(world: World) -> Bool {
  shapes.closed_loops(world).any(inside => inside.has(shapes.index_of(0, -545)))
}

test "the brush stops just before it seals the rival's water in, so its stroke isn't refused" {
  raised = sheet_of(:duel, [shapes.cup(0, -500), keel(), pebble(300)])
  var brush = Brush(raised, each(Width.fine, Width.bold))
  (right, top, bottom) = (each(165.0, 170.0), each(-735.0, -743.0), -440.0)
  for (x, y) in [
    (0.0, top),
    (right, top),
    (right, bottom),
    (-right, bottom),
    (-right, top),
    (0.0, top),
  ] {
    brush.drag_to(Vector { x, y })
  }

  expect brush.foul == Foul.sealing
  next = raised.after_stroke(brush.stroke) else panic("the brush's stroke was refused")
  expect not is_cup_sealed(next.picture.world)

  one_more = brush.next_dab(Vector { y: top }) else panic("the brush stopped short")
  closed = Stroke { ..brush.stroke, dabs: brush.stroke.dabs + [one_more] }
  expect is_cup_sealed(raised.roll_for([closed]).world)
}

fn mirrored_along(corners: [(Int, Int)], sheet: Sheet, width: Width = :fine) -> Brush {
  var brush = Brush(sheet, width, is_mirrored: true)
  for (x, y) in corners { brush.drag_to(Vector.to(Point { x, y })) }
  brush
}

expect mirrored_along([(12, -500), (-13, -500)], Sheet(:solo)).stroke.twins.map(twin => twin.x)
  == [-12, 0, 12]

// A dot anywhere off the shell leans the turtle its own way.
fn leaning(turn: u8) -> Sheet {
  dot = Tilt(radians(Int(turn) * 14)).to_grid(Vector { y: 400.0 }).rounded()
  sheet_of(:solo, [Stroke { width: :bold, dabs: [dot] }])
}

test "however the turtle leans, a twin is level with its dab and as far across" (
  turn: u8,
  width: Width,
  corners: [(i8, i8); 3],
) {
  set_time_limit(3m)
  sheet = leaning(turn)
  path = corners.map(((x, y)) => (Int(x) * 9, Int(y) * 9))
  brush = mirrored_along(path, sheet, width: width)
  var plain = Brush(sheet, width)
  for (x, y) in path { plain.drag_to(Vector.to(Point { x, y })) }
  expect brush.stroke.dabs == plain.stroke.dabs
    and brush.stroke.twins.size == plain.stroke.dabs.size

  // A twin is at the nearest whole place on the grid.
  tilt = Tilt(radians(sheet.picture.angle))
  for at, twin in brush.stroke.twins {
    (own, other) = (tilt.to_view(Vector.to(plain.stroke.dabs[at])), tilt.to_view(Vector.to(twin)))
    expect (own.x + other.x).abs() < 0.71 and (own.y - other.y).abs() < 0.71
    expect twin.is_within(reach, Point { x: 0, y: 0 })
  }

  expect brush.weight == weight_of(sheet.roll_for([brush.stroke]).world.cells)
}

test "however the turtle leans, a twin's loop is closed, and so is one that's half each" {
  sheet = leaning(u8(each(0..16) * 17))
  apart = mirrored_along([(200, -800), (501, -800), (500, -499), (199, -500), (200, -801)], sheet)
  joined = mirrored_along([(0, -900), (301, -900), (300, -299), (-1, -300)], sheet)
  loops = [apart, joined].map(brush => shapes.closed_loops(shapes.dry_world([brush.stroke])))
  expect loops.map(found => found.count(inside => inside.size > 600)) == [2, 1]
}

test "in a match, a mirrored brush goes half as far, and its stroke is accepted" {
  brush = mirrored_along([(each(0, 300), -900), (300, 900)], Sheet(:duel))
  expect (brush.stroke.dabs.size, brush.stroke.twins.size) == (55, 55) and not brush.has_ink()
  expect Sheet(:duel).after_stroke(brush.stroke) is not none
}

test "both halves stop when the twin comes to the rival's land" {
  sheet = sheet_of(:duel, [
    Stroke {
      width: :fine,
      dabs: [(-300, 300), (150, 900), (150, 700)].map(((x, y)) => Point { x, y }),
    },
  ])
  brush = mirrored_along([(600, 300), (200, 300)], sheet)
  expect sheet.picture.angle == 0 and brush.foul == Foul.covering
  expect brush.stroke.twins.last() == Point { x: -336, y: 300 }
  expect brush.stroke.dabs.last() == Point { x: 336, y: 300 }
  expect sheet.after_stroke(brush.stroke) is not none
}

test "both halves stop just before they meet over the rival's water" {
  raised = sheet_of(:duel, [shapes.cup(0, -500), keel(), pebble(300)])
  brush = mirrored_along([(each(150, 156), -715), (0, -715)], raised)
  expect brush.foul == Foul.sealing and brush.stroke.dabs.size > 10
  next = raised.after_stroke(brush.stroke) else panic("the brush's stroke was refused")
  expect not is_cup_sealed(next.picture.world)
}
