import ./shapes { box, cup, keel, lines, mirrored, pebble, roof, sheet_of }

// Counts the cells inside the walls of `cup(0, -500)`, without looking for pools.
fn drops_in_cup(sheet: Sheet) -> Int {
  var drops = 0
  for y in -700..-500 by 10 {
    for x in -100..100 by 10 {
      if sheet.picture.world.at(shapes.index_of(x, y)) is :pool { drops += 1 }
    }
  }

  drops
}

test "a cup scores for its painter after every roll, until it's tipped out" {
  raised = sheet_of(:duel, [cup(0, -500), keel()])
  held = drops_in_cup(raised)
  expect held > 0 and raised.scores == Scores { solid: held }

  tipped = sheet_of(:duel, [cup(0, -500), keel(), pebble(300), roof()])
  expect tipped.drops_caught() == 0 and tipped.scores == Scores { solid: 2 * held }
}

test "the second player's cup scores for the second player" {
  sheet = sheet_of(:duel, [pebble(300), cup(0, -500), keel()])
  expect sheet.scores == Scores { striped: drops_in_cup(sheet) }
  expect sheet.scores.leader() == Player.striped
}

test "water in a closed loop is caught once it's above the sea, but never scores" {
  expect sheet_of(:duel, [box(0, -600)]).drops_caught() == 0
  raised = sheet_of(:duel, [box(0, -600), keel()])
  expect raised.drops_caught() == 256 and raised.scores == Scores {}
  expect raised.catches.map(caught => caught.middle.rounded().y) == [-600]
}

test "only its owner may paint in a pool" {
  splash = pebble(-545)
  expect sheet_of(:duel, [cup(0, -500), keel()]).after(splash) is not none
  expect sheet_of(:duel, [cup(0, -500), keel(), pebble(300)]).after(splash) is none
}

test "a stroke that adds no land doesn't use up a turn" {
  expect Sheet(:duel).after(each(pebble(0), Stroke { width: :bold, dabs: [] })) is none
}

test "a match ends after eight strokes, and a solo picture doesn't" {
  mode = each(Mode.solo, Mode.duel)
  sheet = sheet_of(mode, List.filled_by(8, number => pebble(300 + 60 * number)))
  expect (sheet.after(pebble(900)) is none) == (mode == :duel)
}

// Each player has a tall cup that stands in the sea, with its rim and some of its water above the
// surface. Solid's is on the right, and it's Stripy's turn.
fn wading_cups() -> Sheet {
  sheet_of(:duel, [
    lines([(0, 400), (0, 920)], width: :huge),
    lines([(-300, 800), (-300, 600)], width: :huge),
    lines([(500, -100), (500, 250), (700, 250), (700, -100)]),
    lines([(-500, -100), (-500, 250), (-700, 250), (-700, -100)]),
    lines([(300, 800), (300, 600)], width: :huge),
  ])
}

test "a rival can't paint in the part of a pool that's below the sea's level" {
  sheet = wading_cups()
  expect sheet.catches.map(caught => caught.owner) == [:striped, :solid]
  expect sheet.after(lines([(560, 30), (560, 200), (640, 200), (640, 30)])) is none
  expect sheet.after(lines([(-600, 100)])) is not none
}

test "however the turtle leans, a pool is all off limits or not at all" {
  tilt = lines([(each(-900, -400, 400, 900), each(-300, 350))], width: :huge)
  sheet = wading_cups().after(tilt) else panic("the stroke touches nothing")
  (world, off_limits) = (sheet.picture.world, sheet.off_limits())
  var guarded = 0
  for index, cell in world.cells {
    if cell is not :pool or not off_limits.has(index) { continue }
    guarded += 1
    for step in grid.side_steps {
      if world.at(index + step) is :pool { expect off_limits.has(index + step) }
    }
  }

  expect guarded > 0
}

test "a rival can't shut a cup's water in, with a lid or a ring" {
  lid = lines([(-150, -715), (150, -715)])
  ring = lines([(-140, -720), (140, -720), (140, -460), (-140, -460), (-140, -720)])
  expect sheet_of(:duel, [cup(0, -500), keel(), pebble(300)]).after(each(lid, ring)) is none
}

test "a lid is fair if it leaves a gap, or if it's the owner's" {
  owners_turn = sheet_of(:duel, [cup(0, -500), keel()])
  expect owners_turn.after(lines([(-150, -715), (150, -715)])) is not none
  expect owners_turn.after(pebble(300))?.after(lines([(-150, -715), (60, -715)])) is not none
}

fn with_wet_ink(take sheet: Sheet, strokes: [Stroke]) -> Sheet {
  for painted in strokes {
    sheet = sheet.after_wet_stroke(painted) else panic("the stroke was refused")
  }

  sheet
}

test "wet ink moves nothing, and then rolls as a single stroke over its cells would" {
  raised = sheet_of(:solo, [cup(0, -500), keel()])
  (splash, weight) = (lines([(0, -545)]), box(600, -300))
  held = with_wet_ink(raised, if each(true, false) { [splash, weight] } else { [weight, splash] })
  expect held.picture == raised.picture and held.catches == raised.catches

  landed = held.after_letting_go() else panic("there's wet ink")
  expect landed.picture
    == raised.after(Stroke { ..weight, dabs: weight.dabs + splash.dabs })?.picture
  expect landed.picture.angle != 0 and landed.strokes.size == 4 and landed.wet.is_empty()
}

test "a wet stroke is ignored if it's all on the shell, land or wet ink" {
  held = with_wet_ink(sheet_of(:solo, [keel()]), [roof()])
  expect held.after_wet_stroke(pebble(each(0, 600, -850))) is none
  expect held.after_wet_stroke(pebble(-780)) is not none
}

expect Sheet(:duel).after_wet_stroke(keel()) is none
expect Sheet(:solo).after_letting_go() is none
expect with_wet_ink(Sheet(:solo), [roof()]).after(keel()) is none

test "a mirrored stroke is one stroke, and rolls as its two halves would with Hold" {
  raised = sheet_of(:solo, [cup(0, -500), lines([(0, 500), (200, 900)], width: :huge)])
  pair = mirrored(each(box(500, -300), cup(90, -700), lines([(-300, -850), (800, -300)])))
  held = with_wet_ink(raised, [pair.dabs, pair.twins].map(dabs => Stroke { width: :fine, dabs }))
  landed = raised.after(pair) else panic("the pair is new")
  expect landed.picture == held.after_letting_go()?.picture
  expect landed.strokes.size == 3 and landed.steps.size == 3
}

test "a mirrored stroke counts if either half covers anything new" {
  pair = mirrored(lines([(400, 600)]))
  half = sheet_of(:solo, [lines([(each(400, -400), 600)])])
  expect half.after(pair) is not none and half.after_wet_stroke(pair) is not none
  expect half.after(pair)?.after(pair) is none
  expect half.after_wet_stroke(pair)?.after_wet_stroke(pair) is none
}

test "in a match, the twins use ink" {
  (length, dabs) = each((540, 55), (550, 56))
  half = lines([(300, -200), (300, -200 - length)])
  expect half.dabs.size == dabs and (Sheet(:duel).after(mirrored(half)) is none) == (dabs == 56)
}

test "a twin can't paint on the rival's land or water" {
  // This is in Stripy's own pool, or beside its wall.
  (sheet, half) = (wading_cups(), lines([each((-600, 100), (-475, -50))]))
  expect sheet.after(half) is not none and sheet.after(mirrored(half)) is none
}

test "two halves of a lid can't shut a rival's cup" {
  raised = sheet_of(:duel, [cup(0, -500), keel(), pebble(300)])
  half = lines([(0, -715), (150, -715)])
  expect raised.after(half) is not none and raised.after(mirrored(half)) is none
}

fn blotted(sheet: Sheet, x: Int, y: Int) -> Sheet? { sheet.after_blot(shapes.index_of(x, y)) }

// The cells that differ, which must all have gone from a pool to bare paper.
fn cells_emptied(before: Sheet, after: Sheet) -> List<Int> {
  (was, now) = (before.picture.world, after.picture.world)
  changed = List.filled_by(cell_count, index => index).filter(at => was.at(at) != now.at(at))
  expect changed.all(index => was.at(index) is :pool and now.at(index) is :air)
  expect now.sea == was.sea + changed.size and after.picture.angle == before.picture.angle
  changed
}

test "a blot empties one loop, which fills again when it next goes under" {
  raised = sheet_of(:solo, [box(-100, -600), box(100, -600), keel()])
  dried = blotted(raised, 100, -600) else panic("there's water there")
  emptied = cells_emptied(raised, dried)
  expect emptied.size == 256 and emptied.all(index => grid.middle_of(index).x > 0)
  expect dried.drops_caught() == 256 and blotted(dried, 100, -600) is none
  expect dried.after(pebble(300))?.drops_caught() == 256
  expect dried.after(roof())?.after(lines([(-400, 850), (400, 850)], width: :huge))?.drops_caught()
    == 512
}

test "a blot takes both arms of a pool that's joined under the sea, and leaves its sunken part" {
  // The second box and bar balance the first, and the dot lays them on their sides.
  sheet = sheet_of(:solo, [
    box(0, 600),
    lines([(-100, 600), (30, 600)]),
    box(0, -600),
    lines([(-100, -600), (30, -600)]),
    lines([(600, 0)], width: :huge),
  ])

  expect sheet.picture.angle == 900 and blotted(sheet, 60, 600) is none
  dried = blotted(sheet, -50, 550) else panic("there's water there")
  emptied = cells_emptied(sheet, dried).map(index => grid.middle_of(index))
  expect emptied.size == 8 * 12 and emptied.all(middle => middle.x < 0 and middle.y > 0)
  expect shapes.pooled(dried.picture.world) > 0
}

test "only caught water can be blotted, and not in a match or beside wet ink" {
  strokes: List<Stroke> = [cup(0, -500), keel()]
  raised = sheet_of(:solo, strokes)
  expect blotted(raised, 0, -545)?.drops_caught() == 0
  for (x, y) in [(0, -500), (0, -900), (0, 0), (600, 500), (5000, 0)] {
    expect raised.after_blot(grid.index_at(grid.Point { x, y }) else -1) is none
  }

  expect blotted(sheet_of(:duel, strokes), 0, -545) is none
  expect blotted(with_wet_ink(raised, [roof()]), 0, -545) is none
}
