import json
import ./grid { Point }
import ./shapes { box, cup, lines, repainted }
import ./stroke { Stroke }

fn reloaded(game: Game) -> Game {
  (others, bookmark) = game.to_save()
  Game(json.decode<List<Recipe>>(json.encode(others)), json.decode<Bookmark>(json.encode(bookmark)))
}

// A picture of one stroke, which is known by its number of dabs.
fn picture_of(dabs: Int) -> Recipe {
  shapes.recipe_of(:solo, [
    Stroke { width: :fine, dabs: List.filled(dabs, Point { x: 0, y: 500 }) },
  ])
}

// The sizes of the earlier and the later pictures after a reload. The one on show is as large as
// the limit, and has been undone.
fn sizes_kept(earlier: [Int], later: [Int]) -> (List<Int>, List<Int>) {
  redo = Redo { steps: picture_of(100_000).steps, later_pictures: later.size }
  game = reloaded(Game((earlier + later).map(picture_of), Bookmark { redo }))
  expect game.made == 0 and game.shown.recipe == picture_of(100_000)
  (sizes_of(game.earlier), sizes_of(game.later))
}

fn sizes_of(drafts: [Draft]) -> List<Int> { drafts.map(draft => draft.recipe.steps[0].dab_count()) }

test sizes_kept {
  [1, 2, 3, 4, 5], [6, 7, 8, 9, 10]         => ([1, 2, 3, 4, 5], [6, 7, 8, 9, 10])
  [1, 2, 3, 4, 5], [6, 7, 8, 9, 10, 11, 12] => ([3, 4, 5], [6, 7, 8, 9, 10, 11, 12])
  [1], [2, 3, 4, 5, 6, 7, 8, 9, 10, 11, 12] => ([], [3, 4, 5, 6, 7, 8, 9, 10, 11, 12])
  [1, 40_000], [60_000]                     => ([40_000], [60_000])
  [1, 2], [0, 3, 100_001]                   => ([1, 2], [3])
}

test "after a reload, Redo and Undo give the very sheets that were painted" {
  set_time_limit(3m)
  var game = Game([], Bookmark {})
  var seen: List<Sheet> = [game.sheet()]
  for mode in [Mode.duel, :solo] {
    game.start_over(mode)
    seen.push(game.sheet())
    for painted in [cup(0, -500), lines([(0, 500), (60, 900)], width: :huge)] {
      expect game.make(:stroke(painted))
      seen.push(game.sheet())
    }
  }

  expect seen[3].scores.solid > 0
  for _ in 0..5 { game.undo() }
  for sheet in seen[2..] {
    game = reloaded(game)
    game.redo()
    game = repainted(game)
    expect game.sheet() == sheet
  }

  for sheet in reverse seen[1..6] {
    game.undo()
    game = repainted(game)
    expect game.sheet() == sheet
  }

  expect not game.can_undo()
}

test "a stroke that's refused leaves Redo on" {
  var game = Game([picture_of(1)], Bookmark { redo: Redo { later_pictures: 1 } })
  expect not game.make(:stroke(lines([(0, 0)]))) and game.can_redo()
}

test "a bookmark that counts too many later pictures, or too many turns, still opens" {
  steps = List.filled(9, Step.stroke(lines([(0, 500)])))
  bookmark = Bookmark { mode: :duel, steps, redo: Redo { steps, later_pictures: 5 } }
  game = Game([picture_of(1)], bookmark)
  expect game.made == 8 and game.shown.recipe.steps.size == 8 and sizes_of(game.later) == [1]
}

test "wet ink and blots come back after a reload, in earlier and later pictures too" {
  set_time_limit(3m)
  steps: List<Step> = [
    :wet(box(0, -600)),
    :wet(cup(300, -500)),
    :let_go,
    :stroke(lines([(0, 300), (0, 900)], width: :huge)),
    :blot(shapes.index_of(0, -600)),
    :wet(lines([(0, -600)])),
  ]

  var game = Game([], Bookmark {})
  var seen: List<Sheet> = [game.sheet()]
  for step in steps {
    expect game.make(step)
    seen.push(game.sheet())
  }

  game = Game([Recipe { steps }, Recipe { steps }], Bookmark { redo: Redo { later_pictures: 1 } })
  game.undo()
  for sheet in reverse seen {
    game = repainted(reloaded(game))
    expect game.sheet() == sheet
    game.undo()
  }

  for _ in steps { game.redo() }
  for sheet in seen {
    game.redo()
    expect game.sheet() == sheet
  }
}

test "both halves of a mirrored stroke come back after a reload, wet or not" {
  pair = shapes.mirrored(box(300, -600))
  var game = Game([], Bookmark {})
  expect game.make(each(Step.stroke(pair), Step.wet(pair)))
  painted = copy game.sheet()
  expect repainted(reloaded(game)).sheet() == painted

  game.undo()
  game = reloaded(game)
  expect game.sheet() == Sheet(:solo)
  game.redo()
  expect game.sheet() == painted
}

test "any saved steps can be repainted, though the page would never have made them" {
  steps: List<Step> = [:let_go, :blot(-1), :wet(cup(0, 500)), :blot(7), :stroke(box(0, 600))]
  (mode, count) = each((Mode.solo, 5), (Mode.duel, 1))
  sheet = repainted(Game([], Bookmark { mode, steps })).sheet()
  expect (sheet.steps.size, sheet.strokes.size, sheet.wet.size) == (count, 1, 0)
}
