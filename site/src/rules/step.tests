import ./recipe { Bookmark }

test "any step reads back as it was written" (step: Step) {
  expect json.try_decode<Step>(json.encode(step)) == step
}

test "a save from before there were steps is read as strokes, and is written back the same" {
  dot = `{"width":"bold","dabs":[{"x":0,"y":600}]}`
  saved =
    `{"mode":"duel","strokes":[` + dot + `],"redo":{"strokes":[` + dot + `],"later_pictures":2}}`
  bookmark = json.decode_saved<Bookmark>(saved)
  expect bookmark.steps == [Step.stroke(Stroke { width: :bold, dabs: [Point { x: 0, y: 600 }] })]
  expect bookmark.redo?.steps == bookmark.steps and json.encode(bookmark) == saved
}

test "a save from before Mirror has no twins, and is written back the same" {
  dot = `{"width":"bold","dabs":[{"x":300,"y":600}]}`
  saved = `{"mode":"solo","strokes":[` + dot + `,{"wet":` + dot + `},{"let_go":true},{"blot":0}]}`
  painted = Stroke { width: :bold, dabs: [Point { x: 300, y: 600 }], twins: [] }
  bookmark = json.decode_saved<Bookmark>(saved)
  expect bookmark.steps == [Step.stroke(painted), :wet(painted), :let_go, :blot(0)]
  expect json.encode(bookmark) == saved
}

test "a saved stroke is a person's own unless it's marked as Show me's" {
  (mark, is_own) = each(("", true), (`,"is_demo":true`, false))
  saved = `{"width":"bold","dabs":[{"x":0,"y":600}]` + mark + "}"
  step = json.decode<Step>(saved)
  expect step.is_own() == is_own and json.encode(step) == saved
}

test "a save is damaged if a twin is out of reach" {
  x = each(-1000, -1001)
  pair = Stroke { width: :fine, dabs: [Point { x: 900, y: 0 }], twins: [Point { x, y: 0 }] }
  saved = `{"strokes":[` + json.encode(each(Step.stroke(pair), Step.wet(pair))) + "]}"
  expect (json.try_decode<Bookmark>(saved) is none) == (x == -1001)
}

expect json.try_decode<Step>(each("\{}", `{"width":"bold"}`, `{"let_go":false}`)) is none
