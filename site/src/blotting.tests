import json
import test_tabs { BrowserTab, css, wait }
import ./helpers {
  anchor, catch_a_square, caught, chosen, click_times, drag, hold_and_paint_a_face, open_page,
  paint, point_at, press_times, reload, saved_picture, says, settle, square, tap, touch, tower,
  wait_for_the_cats_head, water,
}
import ./ink { color_at, is_marked }
import ./rules/game { Game }
import ./rules/recipe { Bookmark }
import ./rules/shapes

with test_tabs

fn expect_blue_eyes(tab: BrowserTab) {
  expect water(tab) == ["242", "99,758"] and color_at(tab, 0, -560) == :paper
  expect (color_at(tab, -135, -705), color_at(tab, 135, -705)) == (:blue, :blue)
}

test "blotting a face leaves its eyes blue" {
  set_time_limit(5m)
  tab = open_page()
  hold_and_paint_a_face(tab)
  click_times(tab, "Let go", 1)
  paint(tab, anchor, width: "Huge")
  tab.click("Blot")
  expect says(tab).starts_with("Press on caught water") and not is_marked(tab, 200, -380)
  point_at(tab, 0, -560)
  settle(tab)
  expect says(tab) == "Blot 2,318 drops."
  expect is_marked(tab, 200, -380) and not is_marked(tab, 135, -705)

  tap(tab, 0, -560)
  expect says(tab).starts_with("Press on caught water")
  settle(tab)
  expect_blue_eyes(tab)
  reload(tab)
  expect_blue_eyes(tab)
  tab.click("Print")
  expect tab.texts(css("dialog h2")) == ["242 drops caught in 5 strokes."]
  tab.click("Close")

  click_times(tab, "Undo", 1)
  expect caught(tab) == "2,560" and color_at(tab, 0, -560) == :blue
  click_times(tab, "Redo", 1)
  expect_blue_eyes(tab)
}

test "a press off the caught water does nothing, and a blot leaves a pool's sunken part" {
  set_time_limit(5m)
  tab = open_page()
  catch_a_square(tab)
  tab.click("Blot")
  tap(tab, 0, -650)
  expect caught(tab) == "0" and says(tab).starts_with("There’s no caught water")
  tab.click("Undo")
  for (x, y) in [(600, 500), (600, -500), (-150, -650)] { tap(tab, x, y) }
  expect caught(tab) == "676" and tab.is_enabled("Redo")

  paint(tab, [(300, -200), (760, -510)], width: "Huge")
  tab.click("Blot")
  (before, sunken) = (water(tab), 676 - (caught(tab).to_int() else panic("it's a number")))
  tap(tab, 650, 50)
  expect water(tab) == before and 0 < sunken < 676
  tap(tab, 650, -50)
  expect water(tab) == ["0", "100,000"] and not says(tab).contains("rolling")
  settle(tab)
  expect color_at(tab, 650, -50) == :paper

  // The page shows no figure for a sunken pool, so that's counted from the save.
  saved = json.decode<Bookmark>(saved_picture(tab) else panic("it's saved"))
  game = shapes.repainted(Game([], saved))
  expect shapes.pooled(game.sheet().picture.world) == sunken
}

test "the keyboard's cursor marks a pool, and a key or a tap blots it" {
  set_time_limit(3m)
  tab = open_page()
  catch_a_square(tab)
  tab.press("4")
  point_at(tab, 0, -440)
  tab.focus(css("#easel"))
  press_times(tab, "up", 3)
  expect says(tab) == "Blot 676 drops." and chosen(tab) == ["Blot"]
  for key in ["space", "enter"] {
    tab.press(key)
    expect caught(tab) == "0"
    tab.press("ctrl+z")
    expect caught(tab) == "676"
  }

  touch(tab, 100, -750)
  tab.finger_up()
  expect caught(tab) == "0"
}

test "with Blot chosen, a press during a roll only hurries it" {
  set_time_limit(3m)
  tab = open_page()
  paint(tab, square, width: "Fine")
  tab.click("Huge")
  drag(tab, tower)
  tab.pointer_up()
  tab.press("4")
  tap(tab, 0, -650)
  tab.set_frame_rate(16)
  wait(2s)
  expect caught(tab) == "676" and says(tab) == "Blot 676 drops."
}

test "a match has neither Hold nor Blot, and the last width is chosen" {
  tab = open_page()
  for button in ["Huge", "Blot", "Hold still", "Two-player match"] { tab.click(button) }
  for key in ["h", "4"] { tab.press(key) }
  expect chosen(tab) == ["Huge"] and tab.is_disabled("Blot") and tab.is_disabled("Hold still")
  tap(tab, 0, -600)
  expect says(tab) == "The turtle is rolling…"
  tab.click("New picture")
  expect chosen(tab) == ["Huge"] and tab.is_enabled("Blot")
}

test "when Undo brings wet ink back, Blot gives way to the last width" {
  set_time_limit(3m)
  tab = open_page()
  tab.click("Hold still")
  paint(tab, [(0, 600)], width: "Fine")
  for button in ["Let go", "Blot", "Undo"] { tab.click(button) }
  tab.press("4")
  expect chosen(tab) == ["Fine"] and tab.is_disabled("Blot")
  tab.click("Redo")
  expect chosen(tab) == ["Fine"] and tab.is_enabled("Blot")
}

test "Show me paints even if Blot is chosen" {
  set_time_limit(3m)
  tab = open_page()
  for button in ["Blot", "Show me"] { tab.click(button) }
  wait_for_the_cats_head()
  expect color_at(tab, 0, 770) == :purple
}

test "a blot keeps the later pictures, and shows in another tab" {
  set_time_limit(5m)
  first = open_page()
  catch_a_square(first)
  first.click("New picture")
  paint(first, [(0, 600)], width: "Bold")
  click_times(first, "Undo", 2)
  second = open_page()
  settle(second)
  first.click("Blot")
  tap(first, 0, -650)
  settle(second)
  expect caught(second) == "0" and second.is_disabled("Redo")

  click_times(second, "Undo", 1)
  settle(first)
  expect caught(first) == "676"
  click_times(first, "Undo", 3)
  expect color_at(first, 0, 600) == :purple and color_at(first, 0, 800) == :blue
}
