import ./shapes { box, cup, lines }
import ./sheet { Sheet }
import ./stroke { Stroke }

// These figures were recorded, not worked out. A save is only its steps, so they must never
// move, or the pictures and the scores that people have saved would change too.
test "saved strokes catch the water that they always have" {
  var sheet = Sheet(:solo), rests = List<(Int, Int)>()
  for saved in [
    cup(-250, -500),
    box(500, -200),
    lines([(0, -850), (130, -560), (480, -700)], width: :bold),
    lines([(0, 300), (-100, 900), (-500, 600)], width: :huge),
    lines([(800, 100), (850, -100)], width: :huge),
  ] {
    sheet = sheet.repainted_with(:stroke(saved)) else panic("only a match ends")
    rests.push((sheet.picture.angle, sheet.drops_caught()))
  }

  expect rests == [(2039, 0), (1530, 0), (1595, 0), (3504, 430), (258, 77)]
}

fn sizes_kept(sizes: [Int]) -> List<Int> {
  pictures = sizes.map(size => {
    dabs = List.filled(size, grid.Point { x: 0, y: 500 })
    Recipe { steps: [:stroke(Stroke { width: :fine, dabs })] }
  })

  worth_keeping(pictures).map(picture => picture.steps[0].dab_count())
}

expect sizes_kept([1, 2, 3, 4, 5, 0, 6, 7, 8, 9, 10, 11]) == [2, 3, 4, 5, 6, 7, 8, 9, 10, 11]
expect sizes_kept([1, 40_000, 100_001, 60_000]) == [40_000, 60_000]
expect sizes_kept([1, 40_001, 60_000]) == [60_000]

test "toward the limit, wet dabs count, a blot is one, and a Let go is none" {
  wet = Stroke { width: :fine, dabs: List.filled(99_999, grid.Point { x: 0, y: 500 }) }
  full = Recipe { steps: [:wet(wet), :let_go, :blot(0)] }
  expect full.can_be_kept() and not Recipe { steps: full.steps + [Step.blot(0)] }.can_be_kept()
}

test "toward the limit, a twin counts as a dab" {
  count = each(50_000, 50_001)
  half = Stroke { width: :fine, dabs: List.filled(count, grid.Point { x: 300, y: 500 }) }
  expect Recipe { steps: [:stroke(shapes.mirrored(half))] }.can_be_kept() == (count == 50_000)
}
