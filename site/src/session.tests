import json
import test_tabs { css, wait }
import ./helpers {
  catch_a_square, click_times, drag, open_page, paint, reload, saved_picture, settle, store_picture,
  tap, tower, water,
}
import ./ink { color_at }
import ./rules/shapes { keel, lines, pebble }

with test_tabs

test "a reload repaints the picture, down to the last drop, and it can still be undone" {
  set_time_limit(3m)
  tab = open_page()
  catch_a_square(tab)
  reload(tab)
  expect water(tab) == ["676", "99,324"] and color_at(tab, 0, -650) == :blue

  tab.click("Undo")
  reload(tab)
  expect water(tab) == ["0", "100,000"] and color_at(tab, 0, 800) == :purple
}

test "a press while the picture is being repainted loses none of it" {
  set_time_limit(3m)
  tab = open_page()
  catch_a_square(tab)
  tab.reload()
  expect tab.has_text(css(".advice"), "Repainting")
  paint(tab, [(600, -600)])
  expect water(tab) == ["676", "99,324"] and color_at(tab, 0, -650) == :blue
}

test "a damaged save gives a bare turtle" {
  tab = open_page()
  far_out = `{"mode":"solo","strokes":[{"width":"fine","dabs":[{"x":9000000000000000000,"y":0}]}]}`
  far_out_undone = `{"redo":` + far_out + "}"
  far_out_wet = `{"strokes":[{"wet":{"width":"fine","dabs":[{"x":9000000000000000000,"y":0}]}}]}`
  tab.store(:local, "picture", each("nonsense", far_out, far_out_undone, far_out_wet))
  reload(tab)
  expect tab.has_text(css(".advice"), "Paint a cup") and tab.is_disabled("Redo")
}

test "an open cup catches the same water, whether or not the painter waits for the roll" {
  set_time_limit(3m)
  results = [6s, 250ms].map(pause => {
    tab = open_page(frame_rate: if pause == 6s { 4 } else { 7 }, browser: "{pause}")
    drag(tab, [(-250, -700), (-200, -400), (200, -400), (250, -700)])
    tab.pointer_up()
    tab.click("Huge")
    wait(pause)
    paint(tab, [(0, -200), (60, -920)])
    figures = water(tab)
    tab.close()
    figures
  })

  expect results[0] == results[1] and results[0][0] != "0"
}

// The last stroke is in Solid's cup, which an older version of the page may have left dry there.
test "a saved match comes back whole, even if one of its strokes would be refused today" {
  strokes: List<stroke.Stroke> = [shapes.cup(0, -500), keel(), pebble(300), pebble(-545)]
  tab = open_page()
  store_picture(tab, :duel, strokes)
  reload(tab)
  expect tab.has_text(css(".advice"), "Solid, stroke 3 of 4.")
}

test "starting afresh while the picture is being repainted loses none of it" {
  set_time_limit(3m)
  tab = open_page()
  catch_a_square(tab)
  tab.reload()
  expect tab.has_text(css(".advice"), "Repainting")
  tab.click("New picture")
  tab.click("Undo")
  wait(1s)
  expect water(tab) == ["676", "99,324"]
}

test "a picture that Show me has replaced can be brought back after a reload" {
  set_time_limit(3m)
  tab = open_page()
  catch_a_square(tab)
  tab.click("Show me")
  tab.reload()
  expect tab.is_enabled("Undo")
  tab.click("Undo")
  wait(1s)
  expect water(tab) == ["676", "99,324"]
}

test "a stroke in a second tab adds to the first tab's picture" {
  set_time_limit(5m)
  (first, second) = (open_page(), open_page())
  second.hide()
  catch_a_square(first)
  first.close()
  second.show()
  wait(1s)
  paint(second, [(0, -300)])
  reload(second)
  expect water(second) == ["676", "99,324"] and color_at(second, 0, -300) == :pink
}

const saved_dot = `{"mode":"solo","strokes":[{"width":"bold","dabs":[{"x":0,"y":600}]}]}`

test "a tab that was frozen catches up, and one that missed nothing keeps its Redo" {
  tab = open_page()
  tap(tab, 0, 400)
  tab.click("Undo")
  tab.hide()
  tab.show()
  expect tab.is_enabled("Redo")

  tab.hide()
  tab.store(:local, "picture", saved_dot, is_heard: false)
  tab.show()
  wait(1s)
  expect color_at(tab, 0, 600) == :purple and tab.is_disabled("Redo")
}

test "neither a half-made stroke nor the demonstration lands on another tab's picture" {
  set_time_limit(3m)
  (painter, watcher) = (open_page(), open_page())
  watcher.click("Show me")
  drag(painter, tower)
  third = open_page()
  tap(third, 0, 600)
  painter.pointer_up()
  wait(4s)
  expect saved_picture(watcher) == saved_dot
  expect color_at(painter, 0, 600) == :purple and color_at(watcher, 0, 600) == :purple
}

test "a stroke that there was no room to save outlasts a look at another tab" {
  set_time_limit(3m)
  tab = open_page()
  for y in [400, 600] {
    tap(tab, 0, y)
    tab.set_storage_full(true)
  }

  tab.hide()
  tab.show()
  wait(2s)
  expect (color_at(tab, 0, 400), color_at(tab, 0, 600)) == (:purple, :purple)
}

test "a match that has no strokes yet is still a match after a reload" {
  tab = open_page()
  tab.click("Two-player match")
  tab.reload()
  expect tab.has_text(css(".advice"), "Solid, stroke 1 of 4.")
}

test "a picture that was left while the store was full is saved once there's room" {
  set_time_limit(3m)
  tab = open_page()
  tab.store(:local, "picture", saved_dot)
  tab.set_storage_full(true)
  tab.click("New picture")
  tab.set_storage_full(false)
  tab.click("Two-player match")
  tab.reload()
  click_times(tab, "Undo", 1)
  expect color_at(tab, 0, 600) == :purple
}

// Chromium gives a site this many characters, counting the keys.
const store_size = 5 * 1024 * 1024

test "going back erases no picture when there's no room to move it" {
  set_time_limit(3m)
  tab = open_page()
  long_line = json.encode(Recipe { steps: [:stroke(lines([(0, 700), (0, 950)]))] })
  tab.store(:local, "earlier", "[{saved_dot}]")
  tab.store(:local, "picture", long_line)
  settle(tab)
  tab.click("Undo")
  tab.store(:local, "ballast", "x".repeat(store_size - long_line.size - saved_dot.size - 250))
  tab.click("Undo")
  expect tab.has_text(css("body"), "couldn't be saved")

  tab.reload()
  click_times(tab, "Redo", 1)
  expect color_at(tab, 0, 900) == :purple
}

test "what the page saved before it kept Redo still opens, with the same water" {
  set_time_limit(3m)
  tab = open_page()
  boxed = [shapes.box(0, -600), keel()]
  tab.store(:local, "earlier", `[{"mode":"solo","strokes":` + json.encode(boxed) + "}]")
  tab.store(:local, "picture", saved_dot)
  reload(tab)
  expect color_at(tab, 0, 600) == :purple and tab.is_disabled("Redo")
  click_times(tab, "Undo", 2)
  expect water(tab) == ["256", "99,744"]
}

test "Redo during a repaint adds the undone stroke to the end of the picture" {
  set_time_limit(3m)
  tab = open_page()
  catch_a_square(tab)
  tab.click("Undo")
  tab.reload()
  expect tab.has_text(css(".advice"), "Repainting")
  click_times(tab, "Redo", 1)
  expect water(tab) == ["676", "99,324"] and tab.is_disabled("Redo")
}
