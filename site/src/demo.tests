import test_tabs { css, wait }
import ./helpers { open_page, paint, point_at, wait_for_the_cat }
import ./ink { color_at }

with test_tabs

test "the cat ends up with blue eyes, even if the mouse wanders over it" {
  set_time_limit(5m)
  tab = open_page()
  paint(tab, [(0, 600)])
  tab.click("Show me")
  wait(500ms)
  point_at(tab, 900, 0)
  wait_for_the_cat(tab)
  expect [-175, 0, 175].map(x => color_at(tab, x, -610)) == [:blue, :paper, :blue]
}

test "painting takes the brush back from Show me, and drops the half-made stroke" {
  set_time_limit(3m)
  tab = open_page()
  tab.click("Show me")
  wait(1s)
  expect color_at(tab, 454, -520) == :pink
  paint(tab, [(0, 600)])
  wait(6s)  // Show me would have gone on by now.
  expect (color_at(tab, 454, -520), color_at(tab, 0, 600)) == (:paper, :purple)
  expect tab.has_text(css(".advice"), "something huge in the sky")
}
