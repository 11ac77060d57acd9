import ./rules/shapes { box, cup, keel, pebble, sheet_of }
import ./rules/vector { Vector }

test "a pool is labeled with its owner, and the outcome counts only open water" {
  open = sheet_of(:duel, [cup(0, -500), keel()])
  expect label_of(open.catches[0]) == "Solid"
  expect outcome(open) == "Solid leads, {shapes.pooled(open.picture.world)} to 0."

  closed = sheet_of(:duel, [box(0, -600), keel()])
  expect label_of(closed.catches[0]) == "sealed"
  expect outcome(closed) == "It’s a tie, at 0 each."
}

test "a brush that stops short of a lid says why" {
  raised = sheet_of(:duel, [cup(0, -500), keel(), pebble(300)])
  var brush = Brush(raised, :fine)
  for x in [-150.0, 150.0] { brush.drag_to(Vector { x, y: -715.0 }) }
  expect brush_trouble(brush, raised) == "You can’t seal Solid’s water in. Tip it out!"
}

test "a twin that's over the head is warned of, as the brush would be" {
  is_mirrored = each(true, false)
  var brush = Brush(Sheet(:solo), :fine, is_mirrored: is_mirrored)
  brush.drag_to(Vector { x: -380.0, y: -80.0 })
  expect (brush_trouble(brush, Sheet(:solo)) else "").contains("leak") == is_mirrored
}
