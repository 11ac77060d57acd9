import test_tabs { becomes_true, css, wait }
import ./helpers { open_page, paint, point_at, says, wait_for_the_cat }
import ./ink { color_at }

with test_tabs

test "the cat ends up with blue eyes, even if the mouse wanders over it" {
  set_time_limit(5m)
  tab = open_page()
  paint(tab, [(0, 600)])
  tab.click("Show me")
  wait(500ms)
  point_at(tab, 900, 0)
  wait_for_the_cat(tab)
  expect [-175, 0, 175].map(x => color_at(tab, x, -610)) == [:blue, :paper, :blue]
}

test "painting takes the brush back from Show me, and drops the half-made stroke" {
  set_time_limit(3m)
  tab = open_page()
  tab.click("Show me")
  wait(1s)
  expect color_at(tab, 454, -520) == :pink
  paint(tab, [(0, 600)])
  wait(6s)  // Show me would have gone on by now.
  expect (color_at(tab, 454, -520), color_at(tab, 0, 600)) == (:paper, :purple)
  expect tab.has_text(css(".advice"), "something huge in the sky")
}

test "Show me says what it's doing at each stroke, and its cat catches 634 drops" {
  set_time_limit(5m)
  tab = open_page()
  tab.click("Show me")
  expected: List<Text> = [
    "First a cat’s head. Land is heavy, so under it goes.",
    "You can paint under water too. Here are its eyes…",
    "…and a grin that’s deep enough to scoop.",
    "Now a huge tail on the far side, to swing it all up.",
    "You’ve caught some blue! A cup can spill, but a closed loop keeps its water.",
  ]

  for at, words in expected {
    if at > 0 {
      expect becomes_true(20s, () => says(tab) != expected[at - 1])
    }

    expect says(tab) == words
  }

  tab.click("Print")
  expect tab.texts(css("dialog h2")) == ["634 drops caught in 5 strokes."]
}
