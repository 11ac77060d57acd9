import ./shapes { box, cup, lines, sheet_of }

expect Tally(Picture()) == Tally { caught: 0, in_sea: 100_000 }

test "a full loop counts as the sea's, apart from what's above the surface" {
  var sheet = sheet_of(:solo, [box(0, 600)])
  expect (Tally(sheet.picture), sheet.picture.world.sea)
    == (Tally { caught: 0, in_sea: 100_000 }, 99_744)

  // The second box balances the first, and stays dry. The pebble then lays them on their sides.
  sheet = sheet_of(:solo, [box(0, 600), box(0, -600), lines([(600, 0)])])
  expect sheet.picture.angle == 900
  above = sheet.catches.filter(caught => caught.middle.x < 0.0).sum(caught => caught.cells.size)
  expect above == 16 * 8
  expect Tally(sheet.picture)
    == Tally { caught: sheet.drops_caught(), in_sea: 100_000 - sheet.drops_caught() }
}

test "the panel and the print count the same drops, in a cup and a loop" {
  sheet =
    sheet_of(:solo, [cup(-150, -500), box(150, -600), lines([(0, 300), (0, 920)], width: :huge)])
  expect sheet.catches.size == 2
  expect Tally(sheet.picture).caught == sheet.drops_caught()
  expect Tally(sheet.picture).in_sea == sheet.picture.world.sea
}
