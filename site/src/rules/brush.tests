import ./shapes { lines, sheet_of }
import ./world { World }

fn dragged(pointers: [(F64, F64)], sheet: Sheet) -> List<(Int, Int)> {
  var brush = Brush(sheet, :fine)
  for (x, y) in pointers { brush.drag_to(Vector { x, y }) }
  brush.stroke.dabs.map(dab => (dab.x, dab.y))
}

test "a quick move leaves no gaps, and a tremble leaves no dabs" {
  expect dragged([(0.0, -500.0), (40.0, -500.0), (38.0, -503.0)], Sheet(:solo))
    == [(0, -500), (12, -500), (24, -500), (36, -500)]
}

test "the brush stops at the ring" {
  expect dragged([(0.0, -958.0), (0.0, -5000.0)], Sheet(:solo)) == [(0, -958), (0, -970), (0, -982)]
}

test "ink lands under the pointer when the turtle lies on its side" {
  expect dragged([(0.0, -700.0)], sheet_of(:solo, [lines([(500, 0)])])) == [(-700, 0)]
}

test "ink runs out only in a match" {
  (mode, dabs) = each((sheet.Mode.solo, 121), (sheet.Mode.duel, 110))
  expect dragged([(-720.0, -400.0), (720.0, -400.0)], Sheet(mode)).size == dabs
}

test "the brush crosses its own land, but stops at the rival's" {
  (mode, end) = each((sheet.Mode.solo, 120), (sheet.Mode.duel, -36))
  keel = sheet_of(mode, [lines([(0, 300), (0, 900)])])
  expect dragged([(-120.0, 600.0), (120.0, 600.0)], keel).last() == some((end, 600))
}

test "the brush foresees the weight of a stroke that crosses the shell, old land and itself" {
  keel = sheet_of(:solo, [lines([(0, 300), (0, 900)])])
  var brush = Brush(keel, :bold)
  for (x, y) in [(0.0, 0.0), (300.0, 600.0), (-300.0, 600.0), (700.0, -100.0)] {
    brush.drag_to(Vector { x, y })
  }

  expect brush.weight == weight_of(keel.roll_for([brush.stroke]).world.cells)
}

test "the brush counts wet ink in the weight, and only once where it goes over it" {
  wet = lines([(300, -300), (300, -700)])
  held = Sheet(:solo).after_wet_stroke(wet) else panic("the stroke is new")
  var brush = Brush(held, :bold)
  for x in [400.0, -200.0] { brush.drag_to(Vector { x, y: -500.0 }) }
  expect brush.weight == weight_of(shapes.dry_world([wet, brush.stroke]).cells)
}

fn is_cup_sealed(world: World) -> Bool {
  shapes.closed_loops(world).any(inside => inside.has(shapes.index_of(0, -545)))
}

test "the brush stops just before it seals the rival's water in, so its stroke isn't refused" {
  keel = lines([(0, 500), (0, 900)], width: :huge)
  raised = sheet_of(:duel, [shapes.cup(0, -500), keel, lines([(0, 300)])])
  var brush = Brush(raised, each(Width.fine, Width.bold))
  (right, top, bottom) = (each(165.0, 170.0), each(-735.0, -743.0), -440.0)
  for (x, y) in [
    (0.0, top),
    (right, top),
    (right, bottom),
    (-right, bottom),
    (-right, top),
    (0.0, top),
  ] {
    brush.drag_to(Vector { x, y })
  }

  expect brush.foul == Foul.sealing
  next = raised.after(brush.stroke) else panic("the brush's stroke was refused")
  expect not is_cup_sealed(next.picture.world)

  one_more = brush.next_dab(Vector { y: top }) else panic("the brush stopped short")
  closed = Stroke { ..brush.stroke, dabs: brush.stroke.dabs + [one_more] }
  expect is_cup_sealed(raised.roll_for([closed]).world)
}
