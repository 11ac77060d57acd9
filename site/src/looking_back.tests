// Going back to an earlier picture, and what becomes of the later one.
import test_tabs { BrowserTab, css, wait }
import ./helpers {
  catch_a_cupful, catch_a_square, click_times, drag, open_page, paint, point_at, reload, says,
  settle, square, undone_warning, water,
}
import ./ink { color_at }

with test_tabs

const square_water: List<Text> = ["676", "99,324"]
const cup_water: List<Text> = ["443", "99,557"]

fn is_bare(tab: BrowserTab) -> Bool {
  says(tab) == undone_warning and color_at(tab, 0, 800) == :blue
}

// The square is on show, and the cup is a later picture.
fn look_back() -> BrowserTab {
  tab = open_page()
  catch_a_square(tab)
  tab.click("New picture")
  catch_a_cupful(tab)
  click_times(tab, "Undo", 3)
  expect water(tab) == square_water
  tab
}

test "Redo reaches a later picture after a reload" {
  set_time_limit(5m)
  tab = look_back()
  reload(tab)
  expect water(tab) == square_water and tab.is_enabled("Redo")
  click_times(tab, "Redo", 1)
  expect is_bare(tab)
  click_times(tab, "Redo", 2)
  expect water(tab) == cup_water and tab.is_disabled("Redo")
}

test "a stroke on an earlier picture puts the later one just before it" {
  set_time_limit(5m)
  tab = look_back()
  paint(tab, [(0, -300)], width: "Bold")
  expect tab.is_disabled("Redo")
  if each(false, true) { reload(tab) }
  click_times(tab, "Undo", 3)
  expect is_bare(tab)
  click_times(tab, "Undo", 1)
  expect water(tab) == cup_water
}

test "starting afresh from an earlier picture keeps it and the later one" {
  set_time_limit(5m)
  tab = look_back()
  tab.click(each("New picture", "Two-player match", "Show me"))
  expect tab.is_disabled("Redo")
  reload(tab)
  click_times(tab, "Undo", 1)
  expect water(tab) == square_water
  click_times(tab, "Undo", 3)
  expect water(tab) == cup_water
}

test "a second tab can redo what the first has undone" {
  set_time_limit(5m)
  (first, second) = (look_back(), open_page())
  click_times(second, "Redo", 3)
  settle(first)
  expect water(second) == cup_water and water(first) == cup_water
}

test "a stroke gives up the undone strokes of its own picture, and no copy is kept" {
  set_time_limit(5m)
  tab = open_page()
  catch_a_cupful(tab)
  click_times(tab, "Undo", 1)
  paint(tab, [(0, -300)], width: "Bold")
  reload(tab)
  expect tab.is_disabled("Redo")
  click_times(tab, "Undo", 2)
  expect is_bare(tab) and tab.is_disabled("Undo")
}

test "after a reload, Redo brings a match back to the same scores and result" {
  set_time_limit(5m)
  tab = open_page()
  tab.click("Two-player match")
  catch_a_cupful(tab)
  for y in [400, 550, 700] {
    for x in [-200, 200] { paint(tab, [(x, y)], width: "Fine") }
  }

  ending = tab.texts(css(".advice, .scores dd"))
  expect ending[0].starts_with("Solid wins")
  wait(2s)
  tab.click("Close")

  click_times(tab, "Undo", 2)
  reload(tab)
  expect tab.has_text(css(".advice"), "Solid, stroke 4 of 4.")
  expect tab.texts(css(".solid .figure")) != [ending[1]]
  click_times(tab, "Redo", 2)
  expect tab.texts(css(".advice, .scores dd")) == ending
}

test "a picture or a match that's all undone is warned of, until it's given up" {
  set_time_limit(3m)
  tab = open_page()
  tab.click(each("New picture", "Two-player match"))
  paint(tab, [(0, 600)], width: "Bold")
  click_times(tab, "Undo", 1)
  expect is_bare(tab)
  tab.click("New picture")
  expect tab.has_text(css(".advice"), "Paint a cup") and tab.is_disabled("Redo")
  click_times(tab, "Undo", 1)
  expect says(tab) != undone_warning
}

test "the warning shows while the turtle is still rolling back, in a match too" {
  set_time_limit(3m)
  tab = open_page()
  (start, figures) = each(("New picture", square_water), ("Two-player match", ["0", "0"]))
  tab.click(start)
  catch_a_square(tab)
  tab.click("Undo")
  expect says(tab) == "The turtle is rolling…"
  settle(tab)

  tab.click("Undo")
  wait(250ms)
  expect says(tab) == undone_warning
  click_times(tab, "Redo", 2)
  expect tab.texts(css(".figure")) == figures and color_at(tab, 0, -650) == :blue
}

test "while it rolls back, a leak is still warned of first, and painting gives the picture up" {
  set_time_limit(3m)
  tab = open_page()
  paint(tab, square, width: "Fine")
  tab.click("Undo")
  drag(tab, [(380, -80)])
  expect tab.has_text(css(".advice"), "leak")
  point_at(tab, 380, -300)
  expect says(tab) == undone_warning
  tab.pointer_up()
  expect says(tab) == "The turtle is rolling…" and tab.is_disabled("Redo")
}
