// What the browser keeps, and what comes back after a reload or in another tab. history.tests tries
// the same things in random orders.
import json
import test_tabs { BrowserTab, css, wait }
import ./helpers {
  blot, catch_a_cupful, catch_a_square, caught, click_times, drag, open_page, paint, reload,
  saved_picture, says, settle, show_one_stroke, store_picture, tap, tower, undone_warning,
  wait_for_the_cat, water,
}
import ./ink { color_at }
import ./rules/recipe { Recipe }
import ./rules/shapes { keel, lines, pebble }
import ./rules/stroke { Stroke }

with test_tabs

const saved_dot = `{"mode":"solo","strokes":[{"width":"bold","dabs":[{"x":0,"y":600}]}]}`
const square_water: List<Text> = ["676", "99,324"]
const cup_water: List<Text> = ["443", "99,557"]

// The picture on show

test "a reload repaints the picture, down to the last drop, and it can still be undone" {
  set_time_limit(3m)
  tab = open_page()
  catch_a_square(tab)
  reload(tab)
  expect water(tab) == square_water and color_at(tab, 0, -650) == :blue

  tab.click("Undo")
  reload(tab)
  expect water(tab) == ["0", "100,000"] and color_at(tab, 0, 800) == :purple
}

test "a match that has no strokes yet is still a match after a reload" {
  tab = open_page()
  tab.click("Two-player match")
  tab.reload()
  expect tab.has_text(css(".advice"), "Solid, stroke 1 of 4.")
}

test "after a reload, Redo brings a match back to the same scores and result" {
  set_time_limit(5m)
  tab = open_page()
  tab.click("Two-player match")
  catch_a_cupful(tab)
  for y in [400, 550, 700] {
    for x in [-200, 200] { paint(tab, [(x, y)], width: "Fine") }
  }

  ending = tab.texts(css(".advice, .scores dd"))
  expect ending[0].starts_with("Solid wins")
  wait(2s)
  tab.click("Close")

  click_times(tab, "Undo", 2)
  reload(tab)
  expect tab.has_text(css(".advice"), "Solid, stroke 4 of 4.")
  expect tab.texts(css(".solid .figure")) != [ending[1]]
  click_times(tab, "Redo", 2)
  expect tab.texts(css(".advice, .scores dd")) == ending
}

// During a repaint

test "a press while the picture is being repainted loses none of it" {
  set_time_limit(3m)
  tab = open_page()
  catch_a_square(tab)
  tab.reload()
  expect tab.has_text(css(".advice"), "Repainting")
  paint(tab, [(600, -600)])
  expect water(tab) == square_water and color_at(tab, 0, -650) == :blue
}

test "starting afresh while the picture is being repainted loses none of it" {
  set_time_limit(3m)
  tab = open_page()
  catch_a_square(tab)
  tab.reload()
  expect tab.has_text(css(".advice"), "Repainting")
  tab.click("New picture")
  tab.click("Undo")
  wait(1s)
  expect water(tab) == square_water
}

test "Redo during a repaint adds the undone stroke to the end of the picture" {
  set_time_limit(3m)
  tab = open_page()
  catch_a_square(tab)
  tab.click("Undo")
  tab.reload()
  expect tab.has_text(css(".advice"), "Repainting")
  click_times(tab, "Redo", 1)
  expect water(tab) == square_water and tab.is_disabled("Redo")
}

// Earlier and later pictures

fn is_bare(tab: BrowserTab) -> Bool {
  says(tab) == undone_warning and color_at(tab, 0, 800) == :blue
}

// The square is on show, and the cup is a later picture.
fn look_back() -> BrowserTab {
  tab = open_page()
  catch_a_square(tab)
  tab.click("New picture")
  catch_a_cupful(tab)
  click_times(tab, "Undo", 3)
  expect water(tab) == square_water
  tab
}

test "Redo reaches a later picture after a reload" {
  set_time_limit(5m)
  tab = look_back()
  reload(tab)
  expect water(tab) == square_water and tab.is_enabled("Redo")
  click_times(tab, "Redo", 1)
  expect is_bare(tab)
  click_times(tab, "Redo", 2)
  expect water(tab) == cup_water and tab.is_disabled("Redo")
}

test "a stroke on an earlier picture puts the later one just before it" {
  set_time_limit(5m)
  tab = look_back()
  paint(tab, [(0, -300)], width: "Bold")
  expect tab.is_disabled("Redo")
  if each(false, true) { reload(tab) }
  click_times(tab, "Undo", 3)
  expect is_bare(tab)
  click_times(tab, "Undo", 1)
  expect water(tab) == cup_water
}

test "starting afresh from an earlier picture keeps it and the later one" {
  set_time_limit(5m)
  tab = look_back()
  tab.click(each("New picture", "Two-player match", "Show me"))
  expect tab.is_disabled("Redo")
  reload(tab)
  click_times(tab, "Undo", 1)
  expect water(tab) == square_water
  click_times(tab, "Undo", 3)
  expect water(tab) == cup_water
}

test "a stroke gives up the undone strokes of its own picture, and no copy is kept" {
  set_time_limit(5m)
  tab = open_page()
  catch_a_cupful(tab)
  click_times(tab, "Undo", 1)
  paint(tab, [(0, -300)], width: "Bold")
  reload(tab)
  expect tab.is_disabled("Redo")
  click_times(tab, "Undo", 2)
  expect is_bare(tab) and tab.is_disabled("Undo")
}

// Show me's cats, and the pictures round them

fn show_a_whole_cat(tab: BrowserTab) {
  tab.click("Show me")
  wait_for_the_cat(tab)
  expect caught(tab) == "634"
}

test "a picture that Show me has replaced can be brought back after a reload" {
  set_time_limit(3m)
  tab = open_page()
  catch_a_square(tab)
  tab.click("Show me")
  tab.reload()
  expect tab.is_enabled("Undo")
  tab.click("Undo")
  wait(1s)
  expect water(tab) == square_water
}

test "eleven cats don't push a picture out of the save" {
  set_time_limit(5m)
  tab = open_page()
  catch_a_square(tab)
  for _ in 0..11 { show_one_stroke(tab) }
  reload(tab)
  click_times(tab, "Undo", 2)
  expect caught(tab) == "676"
  click_times(tab, "Undo", 2)
  expect says(tab) == undone_warning and tab.is_disabled("Undo")
}

test "a cat is saved only while it's on show, and Undo finds it until the next reload" {
  set_time_limit(5m)
  tab = open_page()
  catch_a_square(tab)
  show_a_whole_cat(tab)
  reload(tab)
  expect caught(tab) == "634"

  tab.click("New picture")
  is_reloaded = each(false, true)
  if is_reloaded { reload(tab) }
  click_times(tab, "Undo", 1)
  expect caught(tab) == if is_reloaded { "676" } else { "634" }
}

test "a cat that I've blotted is my picture, and is kept" {
  set_time_limit(5m)
  tab = open_page()
  show_a_whole_cat(tab)
  blot(tab, 175, -610)
  expect caught(tab) == "469"

  tab.click("New picture")
  reload(tab)
  click_times(tab, "Undo", 1)
  expect caught(tab) == "469"
  click_times(tab, "Undo", 1)
  expect caught(tab) == "634"
}

// Other tabs

test "a stroke in a second tab adds to the first tab's picture" {
  set_time_limit(5m)
  (first, second) = (open_page(), open_page())
  second.hide()
  catch_a_square(first)
  first.close()
  second.show()
  wait(1s)
  paint(second, [(0, -300)])
  reload(second)
  expect water(second) == square_water and color_at(second, 0, -300) == :pink
}

test "a second tab can redo what the first has undone" {
  set_time_limit(5m)
  (first, second) = (look_back(), open_page())
  click_times(second, "Redo", 3)
  settle(first)
  expect water(second) == cup_water and water(first) == cup_water
}

test "a tab that was frozen catches up, and one that missed nothing keeps its Redo" {
  tab = open_page()
  tap(tab, 0, 400)
  tab.click("Undo")
  tab.hide()
  tab.show()
  expect tab.is_enabled("Redo")

  tab.hide()
  tab.store(:local, "picture", saved_dot, is_heard: false)
  tab.show()
  wait(1s)
  expect color_at(tab, 0, 600) == :purple and tab.is_disabled("Redo")
}

test "neither a half-made stroke nor the demonstration lands on another tab's picture" {
  set_time_limit(3m)
  (painter, watcher) = (open_page(), open_page())
  watcher.click("Show me")
  drag(painter, tower)
  third = open_page()
  tap(third, 0, 600)
  painter.pointer_up()
  wait(4s)
  expect saved_picture(watcher) == saved_dot
  expect color_at(painter, 0, 600) == :purple and color_at(watcher, 0, 600) == :purple
}

// A full store

test "a stroke that there was no room to save outlasts a look at another tab" {
  set_time_limit(3m)
  tab = open_page()
  for y in [400, 600] {
    tap(tab, 0, y)
    tab.set_storage_full(true)
  }

  tab.hide()
  tab.show()
  wait(2s)
  expect (color_at(tab, 0, 400), color_at(tab, 0, 600)) == (:purple, :purple)
}

test "a picture that was left while the store was full is saved once there's room" {
  set_time_limit(3m)
  tab = open_page()
  tab.store(:local, "picture", saved_dot)
  tab.set_storage_full(true)
  tab.click("New picture")
  tab.set_storage_full(false)
  tab.click("Two-player match")
  tab.reload()
  click_times(tab, "Undo", 1)
  expect color_at(tab, 0, 600) == :purple
}

// Chromium gives a site this many characters, counting the keys.
const store_size = 5 * 1024 * 1024

test "going back erases no picture when there's no room to move it" {
  set_time_limit(3m)
  tab = open_page()
  long_line = json.encode(Recipe { steps: [:stroke(lines([(0, 700), (0, 950)]))] })
  tab.store(:local, "earlier", "[{saved_dot}]")
  tab.store(:local, "picture", long_line)
  settle(tab)
  tab.click("Undo")
  tab.store(:local, "ballast", "x".repeat(store_size - long_line.size - saved_dot.size - 250))
  tab.click("Undo")
  expect tab.has_text(css("body"), "couldn't be saved")

  tab.reload()
  click_times(tab, "Redo", 1)
  expect color_at(tab, 0, 900) == :purple
}

// Older and damaged saves

test "what the page saved before it kept Redo still opens, with the same water" {
  set_time_limit(3m)
  tab = open_page()
  boxed = [shapes.box(0, -600), keel()]
  tab.store(:local, "earlier", `[{"mode":"solo","strokes":` + json.encode(boxed) + "}]")
  tab.store(:local, "picture", saved_dot)
  reload(tab)
  expect color_at(tab, 0, 600) == :purple and tab.is_disabled("Redo")
  click_times(tab, "Undo", 2)
  expect water(tab) == ["256", "99,744"]
}

// The last stroke is in Solid's cup, which an older version of the page may have left dry there.
test "a saved match comes back whole, even if one of its strokes would be refused today" {
  strokes: List<Stroke> = [shapes.cup(0, -500), keel(), pebble(300), pebble(-545)]
  tab = open_page()
  store_picture(tab, :duel, strokes)
  reload(tab)
  expect tab.has_text(css(".advice"), "Solid, stroke 3 of 4.")
}

test "a damaged save gives a bare turtle" {
  tab = open_page()
  far_out = `{"mode":"solo","strokes":[{"width":"fine","dabs":[{"x":9000000000000000000,"y":0}]}]}`
  far_out_undone = `{"redo":` + far_out + "}"
  far_out_wet = `{"strokes":[{"wet":{"width":"fine","dabs":[{"x":9000000000000000000,"y":0}]}}]}`
  tab.store(:local, "picture", each("nonsense", far_out, far_out_undone, far_out_wet))
  reload(tab)
  expect tab.has_text(css(".advice"), "Paint a cup") and tab.is_disabled("Redo")
}
