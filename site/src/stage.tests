import test_tabs { BrowserTab, css, wait }
import ./helpers { cup, drag, hook, open_page, paint, settle, tower, water }
import ./ink { Color, color_at }

with test_tabs

// The cup is left under the sea, and the brush is huge.
fn dunk_a_cup() -> BrowserTab {
  tab = open_page()
  paint(tab, cup, width: "Fine")
  tab.click("Huge")
  tab
}

// The colors down the inside of the upright cup, from its rim to its floor.
fn dipstick(tab: BrowserTab) -> List<Color> {
  List.filled_by(16, step => color_at(tab, -100, -795 + 20 * step))
}

// What the last frame of an act shows, before the stage goes over to the picture that's kept.
fn last_dipstick(tab: BrowserTab, frame_rate: Int) -> List<Color> {
  tab.set_frame_rate(frame_rate)
  var last = List<Color>()
  while tab.has_text(css(".advice"), "The turtle is rolling") {
    last = dipstick(tab)
    wait(1s / frame_rate)
  }

  tab.set_frame_rate(4)
  last
}

test "Undo puts an open cup's spilled water back, and Redo spills it again" {
  set_time_limit(5m)
  tab = dunk_a_cup()
  paint(tab, tower)
  (figures, colors) = (water(tab), dipstick(tab))
  expect figures[0] != "0" and (colors[0], colors[13], colors[15]) == (:paper, :blue, :pink)

  paint(tab, hook)
  expect water(tab) == ["0", "100,000"] and not dipstick(tab).has(:blue)
  tab.click("Undo")
  wait(2s)
  expect (water(tab), dipstick(tab)) == (figures, colors)

  // This time, it's undone while the water is in the air.
  tab.click("Redo")
  wait(1250ms)
  expect dipstick(tab) != colors
  tab.click("Undo")
  wait(1s)
  expect (water(tab), dipstick(tab)) == (figures, colors)
}

test "a roll ends on the picture that's kept, and a rewind on the one before" {
  set_time_limit(5m)
  tab = dunk_a_cup()
  drag(tab, tower)
  tab.pointer_up()
  rolled = last_dipstick(tab, 4)
  expect rolled.has(:blue) and rolled == dipstick(tab)

  // At this rate, a frame falls in the moment before the turtle began to move.
  paint(tab, hook)
  tab.click("Undo")
  expect last_dipstick(tab, 15) == rolled
}

test "Undo and Redo in quick succession leave the picture as it was" {
  set_time_limit(5m)
  tab = dunk_a_cup()
  paint(tab, tower)
  before = (water(tab), dipstick(tab))
  for button in ["Undo", "Undo", "Redo", "Undo", "Redo", "Redo"] {
    tab.click(button)
    wait(250ms)
  }

  settle(tab)
  expect (water(tab), dipstick(tab)) == before
}

test "an open cup catches the same water, whether or not the painter waits for the roll" {
  set_time_limit(3m)
  results = [6s, 250ms].map(pause => {
    tab = open_page(frame_rate: if pause == 6s { 4 } else { 7 }, browser: "{pause}")
    drag(tab, [(-250, -700), (-200, -400), (200, -400), (250, -700)])
    tab.pointer_up()
    tab.click("Huge")
    wait(pause)
    paint(tab, [(0, -200), (60, -920)])
    figures = water(tab)
    tab.close()
    figures
  })

  expect results[0] == results[1] and results[0][0] != "0"
}
