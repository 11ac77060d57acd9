import ./shapes { box, cup, keel, lines, mirrored, pebble, roof, sheet_of }

fn with_wet_ink(take sheet: Sheet, strokes: [Stroke]) -> Sheet {
  for painted in strokes {
    sheet = sheet.after_wet_stroke(painted) else panic("the stroke was refused")
  }

  sheet
}

test "wet ink moves nothing, and then rolls as a single stroke over its cells would" {
  raised = sheet_of(:solo, [cup(0, -500), keel()])
  (splash, weight) = (lines([(0, -545)]), box(600, -300))
  held = with_wet_ink(raised, if each(true, false) { [splash, weight] } else { [weight, splash] })
  expect held.picture == raised.picture and held.catches == raised.catches

  landed = held.after_letting_go() else panic("there's wet ink")
  expect landed.picture
    == raised.after_stroke(Stroke { ..weight, dabs: weight.dabs + splash.dabs })?.picture
  expect landed.picture.angle != 0 and landed.strokes.size == 4 and landed.wet.is_empty()
}

test "a wet stroke is ignored if it's all on the shell, land or wet ink" {
  held = with_wet_ink(sheet_of(:solo, [keel()]), [roof()])
  expect held.after_wet_stroke(pebble(each(0, 600, -850))) is none
  expect held.after_wet_stroke(pebble(-780)) is not none
}

expect Sheet(:duel).after_wet_stroke(keel()) is none
expect Sheet(:solo).after_letting_go() is none
expect with_wet_ink(Sheet(:solo), [roof()]).after_stroke(keel()) is none

test "a mirrored stroke is one stroke, and rolls as its two halves would with Hold" {
  raised = sheet_of(:solo, [cup(0, -500), lines([(0, 500), (200, 900)], width: :huge)])
  pair = mirrored(each(box(500, -300), cup(90, -700), lines([(-300, -850), (800, -300)])))
  held = with_wet_ink(raised, [pair.dabs, pair.twins].map(dabs => Stroke { width: :fine, dabs }))
  landed = raised.after_stroke(pair) else panic("the pair is new")
  expect landed.picture == held.after_letting_go()?.picture
  expect landed.strokes.size == 3 and landed.steps.size == 3
}

test "a mirrored stroke counts if either half covers anything new" {
  pair = mirrored(lines([(400, 600)]))
  half = sheet_of(:solo, [lines([(each(400, -400), 600)])])
  expect half.after_stroke(pair) is not none and half.after_wet_stroke(pair) is not none
  expect half.after_stroke(pair)?.after_stroke(pair) is none
  expect half.after_wet_stroke(pair)?.after_wet_stroke(pair) is none
}

fn blotted(sheet: Sheet, x: Int, y: Int) -> Sheet? { sheet.after_blot(shapes.index_of(x, y)) }

// The cells that differ, which must all have gone from a pool to bare paper.
fn cells_emptied(before: Sheet, after: Sheet) -> List<Int> {
  (was, now) = (before.picture.world, after.picture.world)
  changed = List.filled_by(cell_count, index => index).filter(at => was.at(at) != now.at(at))
  expect changed.all(index => was.at(index) is :pool and now.at(index) is :air)
  expect now.sea == was.sea + changed.size and after.picture.angle == before.picture.angle
  changed
}

test "a blot empties one loop, which fills again when it next goes under" {
  raised = sheet_of(:solo, [box(-100, -600), box(100, -600), keel()])
  dried = blotted(raised, 100, -600) else panic("there's water there")
  emptied = cells_emptied(raised, dried)
  expect emptied.size == 256 and emptied.all(index => grid.middle_of(index).x > 0)
  expect dried.drops_caught() == 256 and blotted(dried, 100, -600) is none
  expect dried.after_stroke(pebble(300))?.drops_caught() == 256
  expect dried
      .after_stroke(roof())
      ?.after_stroke(lines([(-400, 850), (400, 850)], width: :huge))
      ?.drops_caught()
    == 512
}

test "a blot takes both arms of a pool that's joined under the sea, and leaves its sunken part" {
  // The second box and bar balance the first, and the dot lays them on their sides.
  sheet = sheet_of(:solo, [
    box(0, 600),
    lines([(-100, 600), (30, 600)]),
    box(0, -600),
    lines([(-100, -600), (30, -600)]),
    lines([(600, 0)], width: :huge),
  ])

  expect sheet.picture.angle == 900 and blotted(sheet, 60, 600) is none
  dried = blotted(sheet, -50, 550) else panic("there's water there")
  emptied = cells_emptied(sheet, dried).map(index => grid.middle_of(index))
  expect emptied.size == 8 * 12 and emptied.all(middle => middle.x < 0 and middle.y > 0)
  expect shapes.pooled(dried.picture.world) > 0
}

test "only caught water can be blotted, and not in a match or beside wet ink" {
  strokes: List<Stroke> = [cup(0, -500), keel()]
  raised = sheet_of(:solo, strokes)
  expect blotted(raised, 0, -545)?.drops_caught() == 0
  for (x, y) in [(0, -500), (0, -900), (0, 0), (600, 500), (5000, 0)] {
    expect raised.after_blot(grid.index_at(grid.Point { x, y }) else -1) is none
  }

  expect blotted(sheet_of(:duel, strokes), 0, -545) is none
  expect blotted(with_wet_ink(raised, [roof()]), 0, -545) is none
}
