import json
import random
import test_tabs { css, wait }
import ../helpers {
  keep_down, open_page, point_at, press_times, saved_picture, says, settle, tab_to_easel,
}
import ../ink { color_at }
import ../rules/brush { Brush }
import ../rules/recipe { Recipe }
import ../rules/sheet { Sheet }

with test_tabs

test "the keyboard alone can paint, and take a stroke back" {
  set_time_limit(3m)
  tab = open_page()
  tab_to_easel(tab)
  for key in ["space", "up", "escape"] { tab.press(key) }
  expect tab.is_disabled("Undo")

  keep_down(tab, ["space"], 1)
  press_times(tab, "up", 6)
  tab.press("enter")
  settle(tab)
  expect [440, 520, 730, 820].map(y => color_at(tab, 0, y)) == [:blue, :purple, :purple, :blue]
}

test "the keys make the same stroke as a drag along the same path" {
  set_time_limit(3m)
  var rng = random.new(u64(each(0..3))), x = 0, y = -480
  var path: List<(Int, Int)> = [(x, y)]
  typist = open_page()
  tab_to_easel(typist)
  typist.press("space")
  for _ in 0..12 {
    (key, across, down) =
      [("left", -1, 0), ("right", 1, 0), ("up", 0, -1), ("down", 0, 1)][rng.below(4)]
    (prefix, stride) = [("", 36), ("shift+", 12)][rng.below(2)]
    typist.press("{prefix}{key}")
    point_at(typist, 500, y)  // A nudge of the mouse doesn't move the keyboard's brush.
    x += across * stride
    y += down * stride
    path.push((x, y))
  }

  typist.press("space")
  var brush = Brush(Sheet(:solo), :bold)
  for (left, top) in path { brush.drag_to(Vector { x: F64(left), y: F64(top) }) }
  expect saved_picture(typist) == json.encode(Recipe { steps: [:stroke(brush.stroke)] })
}

test "a click ends the keyboard's stroke, and keeps it" {
  tab = open_page()
  tab_to_easel(tab)
  tab.press("space")
  tab.click(css("#easel"))
  expect tab.is_enabled("Undo")
}

test "the keyboard's stroke carries on when the window changes size" {
  set_time_limit(3m)
  tab = open_page()
  tab_to_easel(tab)
  tab.press("space")
  press_times(tab, "up", 3)
  tab.resize(900, 600)
  wait(250ms)
  tab.press("space")
  expect says(tab) == "The turtle is rolling…"
  settle(tab)
  expect [480, 588].map(y => color_at(tab, 0, y)) == [:purple, :purple]
}
