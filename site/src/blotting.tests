import json
import test_tabs { BrowserTab, css, wait }
import ./helpers {
  catch_a_square, click_times, color_at, drag, open_page, paint_with, point_at, reload, says,
  settle, water,
}
import ./rules/game { Game }
import ./rules/recipe { Bookmark }
import ./rules/shapes

with test_tabs

fn press_at(tab: BrowserTab, x: Int, y: Int) {
  drag(tab, [(x, y)])
  tab.pointer_up()
}

fn chosen(tab: BrowserTab) -> List<Text> { tab.texts(css(".widths [aria-pressed=true]")) }

// A marked pool has more red in it than plain water.
fn is_marked(tab: BrowserTab, x: Int, y: Int) -> Bool {
  (left, top) = helpers.pixel_of(tab, x, y)
  [-1.0, 0.0, 1.0].all(step => 105 < tab.color_at(css("#easel"), left + step, top).r < 200)
}

fn expect_blue_eyes(tab: BrowserTab) {
  expect water(tab) == ["242", "99,758"] and color_at(tab, 0, -560) == :paper
  expect (color_at(tab, -135, -705), color_at(tab, 135, -705)) == (:blue, :blue)
}

test "blotting a face leaves its eyes blue" {
  set_time_limit(5m)
  tab = open_page()
  helpers.hold_and_paint_a_face(tab)
  click_times(tab, "Let go", 1)
  paint_with(tab, "Huge", helpers.anchor)
  tab.click("Blot")
  expect says(tab).starts_with("Press on caught water") and not is_marked(tab, 200, -380)
  point_at(tab, 0, -560)
  settle(tab)
  expect says(tab) == "Blot 2,318 drops."
  expect is_marked(tab, 200, -380) and not is_marked(tab, 135, -705)

  press_at(tab, 0, -560)
  expect says(tab).starts_with("Press on caught water")
  settle(tab)
  expect_blue_eyes(tab)
  reload(tab)
  expect_blue_eyes(tab)
  tab.click("Print")
  expect tab.texts(css("dialog h2")) == ["242 drops caught in 5 strokes."]
  tab.click("Close")

  click_times(tab, "Undo", 1)
  expect water(tab)[0] == "2,560" and color_at(tab, 0, -560) == :blue
  click_times(tab, "Redo", 1)
  expect_blue_eyes(tab)
}

test "a press off the caught water does nothing, and a blot leaves a pool's sunken part" {
  set_time_limit(5m)
  tab = open_page()
  catch_a_square(tab)
  tab.click("Blot")
  press_at(tab, 0, -650)
  expect water(tab)[0] == "0" and says(tab).starts_with("There’s no caught water")
  tab.click("Undo")
  for (x, y) in [(600, 500), (600, -500), (-150, -650)] { press_at(tab, x, y) }
  expect water(tab)[0] == "676" and tab.is_enabled("Redo")

  paint_with(tab, "Huge", [(300, -200), (760, -510)])
  tab.click("Blot")
  (before, sunken) = (water(tab), 676 - (water(tab)[0].to_int() else panic("it's a number")))
  press_at(tab, 650, 50)
  expect water(tab) == before and 0 < sunken < 676
  press_at(tab, 650, -50)
  expect water(tab) == ["0", "100,000"] and not says(tab).contains("rolling")
  settle(tab)
  expect color_at(tab, 650, -50) == :paper

  // The page shows no figure for a sunken pool, so that's counted from the save.
  saved = json.decode<Bookmark>(tab.stored(:local, "picture") else panic("it's saved"))
  game = shapes.repainted(Game([], saved))
  expect shapes.pooled(game.sheet().picture.world) == sunken
}

test "the keyboard's cursor marks a pool, and a key or a tap blots it" {
  set_time_limit(3m)
  tab = open_page()
  catch_a_square(tab)
  tab.press("4")
  point_at(tab, 0, -440)
  for _ in 0..3 { tab.press_in(css("#easel"), "up") }
  expect says(tab) == "Blot 676 drops." and chosen(tab) == ["Blot"]
  for key in ["space", "enter"] {
    tab.press(key)
    expect water(tab)[0] == "0"
    tab.press("ctrl+z")
    expect water(tab)[0] == "676"
  }

  (left, top) = helpers.pixel_of(tab, 100, -750)
  tab.finger_down(css("#easel"), left, top)
  tab.finger_up()
  expect water(tab)[0] == "0"
}

test "a press during a roll only hurries it" {
  set_time_limit(3m)
  tab = open_page()
  paint_with(tab, "Fine", helpers.square)
  tab.click("Huge")
  drag(tab, helpers.tower)
  tab.pointer_up()
  tab.press("4")
  press_at(tab, 0, -650)
  tab.set_frame_rate(16)
  wait(2s)
  expect water(tab)[0] == "676" and says(tab) == "Blot 676 drops."
}

test "a match has neither tool, and the last width is chosen" {
  tab = open_page()
  for button in ["Huge", "Blot", "Hold still", "Two-player match"] { tab.click(button) }
  for key in ["h", "4"] { tab.press(key) }
  expect chosen(tab) == ["Huge"] and tab.is_disabled("Blot") and tab.is_disabled("Hold still")
  press_at(tab, 0, -600)
  expect says(tab) == "The turtle is rolling…"
  tab.click("New picture")
  expect chosen(tab) == ["Huge"] and tab.is_enabled("Blot")
}

test "when Undo brings wet ink back, Blot gives way to the last width" {
  set_time_limit(3m)
  tab = open_page()
  tab.click("Hold still")
  paint_with(tab, "Fine", [(0, 600)])
  for button in ["Let go", "Blot", "Undo"] { tab.click(button) }
  tab.press("4")
  expect chosen(tab) == ["Fine"] and tab.is_disabled("Blot")
  tab.click("Redo")
  expect chosen(tab) == ["Fine"] and tab.is_enabled("Blot")
}

test "Show me paints even if Blot is chosen" {
  set_time_limit(3m)
  tab = open_page()
  for button in ["Blot", "Show me"] { tab.click(button) }
  wait(7s)
  expect color_at(tab, 0, 770) == :purple
}

test "a blot keeps the later pictures, and shows in another tab" {
  set_time_limit(5m)
  first = open_page()
  catch_a_square(first)
  first.click("New picture")
  paint_with(first, "Bold", [(0, 600)])
  click_times(first, "Undo", 2)
  second = open_page()
  settle(second)
  first.click("Blot")
  press_at(first, 0, -650)
  settle(second)
  expect water(second)[0] == "0" and second.is_disabled("Redo")

  click_times(second, "Undo", 1)
  settle(first)
  expect water(first)[0] == "676"
  click_times(first, "Undo", 3)
  expect color_at(first, 0, 600) == :purple and color_at(first, 0, 800) == :blue
}
