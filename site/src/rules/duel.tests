import ./shapes { box, cup, keel, lines, mirrored, pebble, roof, sheet_of }
import ./sheet { Mode }

// Counts the cells inside the walls of `cup(0, -500)`, without looking for pools.
fn drops_in_cup(sheet: Sheet) -> Int {
  var drops = 0
  for y in -700..-500 by 10 {
    for x in -100..100 by 10 {
      if sheet.picture.world.at(shapes.index_of(x, y)) is :pool { drops += 1 }
    }
  }

  drops
}

test "a cup scores for its painter after every roll, until it's tipped out" {
  raised = sheet_of(:duel, [cup(0, -500), keel()])
  held = drops_in_cup(raised)
  expect held > 0 and raised.scores == Scores { solid: held }

  tipped = sheet_of(:duel, [cup(0, -500), keel(), pebble(300), roof()])
  expect tipped.drops_caught() == 0 and tipped.scores == Scores { solid: 2 * held }
}

test "the second player's cup scores for the second player" {
  sheet = sheet_of(:duel, [pebble(300), cup(0, -500), keel()])
  expect sheet.scores == Scores { striped: drops_in_cup(sheet) }
  expect sheet.scores.leader() == Player.striped
}

test "water in a closed loop is caught once it's above the sea, but never scores" {
  expect sheet_of(:duel, [box(0, -600)]).drops_caught() == 0
  raised = sheet_of(:duel, [box(0, -600), keel()])
  expect raised.drops_caught() == 256 and raised.scores == Scores {}
  expect raised.catches.map(caught => caught.middle.rounded().y) == [-600]
}

test "only its owner may paint in a pool" {
  splash = pebble(-545)
  expect sheet_of(:duel, [cup(0, -500), keel()]).after_stroke(splash) is not none
  expect sheet_of(:duel, [cup(0, -500), keel(), pebble(300)]).after_stroke(splash) is none
}

test "a stroke that adds no land doesn't use up a turn" {
  expect Sheet(:duel).after_stroke(each(pebble(0), Stroke { width: :bold, dabs: [] })) is none
}

test "a match ends after eight strokes, and a solo picture doesn't" {
  mode = each(Mode.solo, Mode.duel)
  sheet = sheet_of(mode, List.filled_by(8, number => pebble(300 + 60 * number)))
  expect (sheet.after_stroke(pebble(900)) is none) == (mode == :duel)
}

// Each player has a tall cup that stands in the sea, with its rim and some of its water above the
// surface. Solid's is on the right, and it's Stripy's turn.
fn wading_cups() -> Sheet {
  sheet_of(:duel, [
    lines([(0, 400), (0, 920)], width: :huge),
    lines([(-300, 800), (-300, 600)], width: :huge),
    lines([(500, -100), (500, 250), (700, 250), (700, -100)]),
    lines([(-500, -100), (-500, 250), (-700, 250), (-700, -100)]),
    lines([(300, 800), (300, 600)], width: :huge),
  ])
}

test "a rival can't paint in the part of a pool that's below the sea's level" {
  sheet = wading_cups()
  expect sheet.catches.map(caught => caught.owner) == [:striped, :solid]
  expect sheet.after_stroke(lines([(560, 30), (560, 200), (640, 200), (640, 30)])) is none
  expect sheet.after_stroke(lines([(-600, 100)])) is not none
}

test "however the turtle leans, a pool is all off limits or not at all" {
  tilt = lines([(each(-900, -400, 400, 900), each(-300, 350))], width: :huge)
  sheet = wading_cups().after_stroke(tilt) else panic("the stroke touches nothing")
  (world, banned) = (sheet.picture.world, off_limits(sheet))
  var guarded = 0
  for index, cell in world.cells {
    if cell is not :pool or not banned.has(index) { continue }
    guarded += 1
    for step in grid.side_steps {
      if world.at(index + step) is :pool { expect banned.has(index + step) }
    }
  }

  expect guarded > 0
}

test "a rival can't shut a cup's water in, with a lid or a ring" {
  lid = lines([(-150, -715), (150, -715)])
  ring = lines([(-140, -720), (140, -720), (140, -460), (-140, -460), (-140, -720)])
  expect sheet_of(:duel, [cup(0, -500), keel(), pebble(300)]).after_stroke(each(lid, ring)) is none
}

test "a lid is fair if it leaves a gap, or if it's the owner's" {
  owners_turn = sheet_of(:duel, [cup(0, -500), keel()])
  expect owners_turn.after_stroke(lines([(-150, -715), (150, -715)])) is not none
  expect owners_turn.after_stroke(pebble(300))?.after_stroke(lines([(-150, -715), (60, -715)]))
    is not none
}

test "in a match, the twins use ink" {
  (length, dabs) = each((540, 55), (550, 56))
  half = lines([(300, -200), (300, -200 - length)])
  expect half.dabs.size == dabs
    and (Sheet(:duel).after_stroke(mirrored(half)) is none) == (dabs == 56)
}

test "a twin can't paint on the rival's land or water" {
  // This is in Stripy's own pool, or beside its wall.
  (sheet, half) = (wading_cups(), lines([each((-600, 100), (-475, -50))]))
  expect sheet.after_stroke(half) is not none and sheet.after_stroke(mirrored(half)) is none
}

test "two halves of a lid can't shut a rival's cup" {
  raised = sheet_of(:duel, [cup(0, -500), keel(), pebble(300)])
  half = lines([(0, -715), (150, -715)])
  expect raised.after_stroke(half) is not none and raised.after_stroke(mirrored(half)) is none
}
