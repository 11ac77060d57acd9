import ./rules/shapes { box, cup, keel, sheet_of }

test "a pool is labeled with its owner, and the outcome counts only open water" {
  open = sheet_of(:duel, [cup(0, -500), keel()])
  expect label_of(open.catches[0]) == "Solid"
  expect outcome(open) == "Solid leads, {shapes.pooled(open.picture.world)} to 0."

  closed = sheet_of(:duel, [box(0, -600), keel()])
  expect label_of(closed.catches[0]) == "sealed"
  expect outcome(closed) == "It’s a tie, at 0 each."
}
