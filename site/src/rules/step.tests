import ./recipe { Bookmark }

test "any step reads back as it was written" (step: Step) {
  expect json.try_decode<Step>(json.encode(step)) == step
}

test "a save from before there were steps is read as strokes, and is written back the same" {
  dot = `{"width":"bold","dabs":[{"x":0,"y":600}]}`
  saved =
    `{"mode":"duel","strokes":[` + dot + `],"redo":{"strokes":[` + dot + `],"later_pictures":2}}`
  bookmark = json.decode_saved<Bookmark>(saved)
  expect bookmark.steps == [Step.stroke(Stroke { width: :bold, dabs: [Point { x: 0, y: 600 }] })]
  expect bookmark.redo?.steps == bookmark.steps and json.encode(bookmark) == saved
}

expect json.try_decode<Step>(each("\{}", `{"width":"bold"}`, `{"let_go":false}`)) is none
