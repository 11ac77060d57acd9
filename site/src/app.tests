import test_tabs { css, wait }
import ./helpers {
  catch_a_square, caught, drag, open_page, press_times, settle, tab_to_easel, water,
}
import ./ink { color_at }

with test_tabs

test "the turtle floats half sunk in a sea that runs to both edges" {
  tab = open_page()
  for x in [-1400, -700, 800, 1400] {
    expect (color_at(tab, x, -30), color_at(tab, x, 30)) == (:paper, :blue)
  }
}

test "a tower stands while the brush is down, and then hangs under the turtle" {
  tab = open_page()
  drag(tab, [(-200, -200), (-600, -600)])
  wait(1s)
  expect (color_at(tab, -500, -500), color_at(tab, 0, 800)) == (:pink, :blue)
  tab.pointer_up()
  settle(tab)
  expect (color_at(tab, -500, -500), color_at(tab, 0, 800)) == (:paper, :purple)
}

test "a loop that's been swung through the sea comes up blue inside" {
  set_time_limit(3m)
  tab = open_page()
  catch_a_square(tab)
  expect [-870, -805, -650, -420].map(y => color_at(tab, 0, y)) == [:paper, :pink, :blue, :paper]
}

test "README.md's first picture comes out as it says" {
  set_time_limit(3m)
  tab = open_page()
  tab_to_easel(tab)
  for key in ["1", "space"] { tab.press(key) }
  for (key, times) in [("right", 4), ("up", 8), ("left", 8), ("down", 8), ("right", 4)] {
    press_times(tab, key, times)
  }

  tab.press("space")
  settle(tab)
  expect caught(tab) == "0" and color_at(tab, 0, 768) == :purple

  for key in ["3", "space"] { tab.press(key) }
  press_times(tab, "up", 12)
  tab.press("space")
  settle(tab)

  // The square has 26 by 25 cells inside.
  expect water(tab) == ["650", "99,350"] and color_at(tab, 0, -624) == :blue
  tab.click("Print")
  expect tab.texts(css("dialog h2")) == ["650 drops caught in 2 strokes."]
}

test "the help opens and closes" {
  tab = open_page()
  tab.click("Help")
  expect tab.is_visible("Catching blue")
  expect tab.has_text(css(".help"), "Only land and the shell hold water.")
  expect tab.has_text(css(".help"), "Hold still lets you")
    and tab.has_text(css(".help"), "Choose Blot")
  expect tab.has_text(css(".help"), "With Mirror on")
  tab.press("escape")
  expect not tab.is_visible("Catching blue")
}

test "clicking about at random breaks nothing" {
  set_time_limit(5m)
  tab = open_page(frame_rate: 1)
  tab.run_random_steps(30)
  expect tab.count(css("#easel")) == 1
}
