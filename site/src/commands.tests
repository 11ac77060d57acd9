import json
import test_tabs { BrowserTab, css, wait }
import ./helpers {
  catch_a_square, caught, chosen, click_times, drag, keep_down, open_page, paint, point_at,
  press_times, saved_picture, says, settle, square, tap, tower, water,
}
import ./ink { color_at }
import ./rules/recipe { Bookmark, Redo }
import ./rules/shapes
import ./rules/step { Step }

with test_tabs

test "Undo in the middle of a stroke takes back only that stroke" {
  set_time_limit(3m)
  tab = open_page()
  paint(tab, [(0, 600)])
  drag(tab, tower)
  tab.press("ctrl+z")
  point_at(tab, 500, -500)
  tab.pointer_up()
  wait(2s)
  expect (color_at(tab, 0, -600), color_at(tab, 0, 600)) == (:paper, :purple)

  press_times(tab, "ctrl+z", 2)
  wait(1s)
  expect color_at(tab, 0, 600) == :blue
  tab.press("ctrl+shift+z")
  wait(2s)
  expect color_at(tab, 0, 600) == :purple
}

test "the number keys choose a width" {
  tab = open_page()
  tab.press("3")
  expect chosen(tab) == ["Huge"]
  drag(tab, [(600, -600)])
  wait(250ms)
  expect (color_at(tab, 600, -655), color_at(tab, 600, -690)) == (:pink, :paper)
}

test "a width that's chosen in the middle of a stroke waits for the next one" {
  set_time_limit(3m)
  tab = open_page()
  tab.click("Fine")
  drag(tab, square[..3])
  tab.press("3")
  for (x, y) in square[3..] { point_at(tab, x, y) }
  tab.pointer_up()
  settle(tab)
  paint(tab, tower)
  expect saved_widths(tab) == [:fine, :huge] and caught(tab) == "676"
}

fn saved_widths(tab: BrowserTab) -> List<Width> {
  steps = json.decode<Bookmark>(saved_picture(tab) else panic("it's saved")).steps
  steps.filter_map(step => if step is :stroke(painted) { painted.width } else { none })
}

test "Blot, when it's chosen in the middle of a stroke, waits for the next press" {
  set_time_limit(3m)
  tab = open_page()
  paint(tab, square, width: "Fine")
  tab.click("Huge")
  drag(tab, tower[..1])
  tab.press("4")
  point_at(tab, tower[1].0, tower[1].1)
  tab.pointer_up()
  settle(tab)
  expect caught(tab) == "676"
  tap(tab, 0, -650)
  expect caught(tab) == "0" and saved_widths(tab) == [:fine, :huge]
}

test "Redo does nothing while the brush is down, and stays on if the stroke is taken back" {
  set_time_limit(3m)
  tab = open_page()
  catch_a_square(tab)
  click_times(tab, "Undo", 1)
  drag(tab, [(600, -600)])
  tab.press("ctrl+shift+z")
  expect says(tab) != "The turtle is rolling…" and tab.is_enabled("Redo")
  settle(tab)
  expect caught(tab) == "0"

  tab.press("ctrl+z")
  tab.pointer_up()
  click_times(tab, "Redo", 1)
  expect caught(tab) == "676"
}

test "New picture drops the keyboard's stroke, which lands on neither picture" {
  set_time_limit(3m)
  tab = open_page()
  catch_a_square(tab)
  tab.focus(css("#easel"))
  tab.press("space")
  press_times(tab, "left", 3)
  for button in ["New picture", "Undo", "Print"] { tab.click(button) }
  expect tab.texts(css("dialog h2")) == ["676 drops caught in 2 strokes."]
}

test "a key that's kept down undoes or redoes one step, and a fresh press still counts" {
  set_time_limit(5m)
  tab = open_page()
  catch_a_square(tab)
  keep_down(tab, ["ctrl", "z"], 30)
  settle(tab)
  expect (color_at(tab, 0, -650), color_at(tab, 0, 800)) == (:paper, :purple)
  tab.press("ctrl+z")
  settle(tab)
  expect color_at(tab, 0, 800) == :blue and tab.is_disabled("Undo")

  keep_down(tab, ["ctrl", "shift", "z"], 30)
  settle(tab)
  expect (color_at(tab, 0, -650), color_at(tab, 0, 800)) == (:paper, :purple)
  tab.press("ctrl+shift+z")
  settle(tab)
  expect water(tab) == ["676", "99,324"]
}

// There are several steps to undo and to redo, so that one too many would show.
fn open_midway(browser: Str) -> BrowserTab {
  tab = open_page(frame_rate: 1, browser: browser)
  dots = List.filled_by(6, at => Step.stroke(shapes.lines([(0, 400 + 80 * at)])))
  tab.store(:local, "picture", json.encode(Bookmark {
    steps: dots[..3],
    redo: Redo { steps: dots[3..] },
  }))

  settle(tab)
  tab
}

fn state_of(tab: BrowserTab) -> List<Text> {
  saved = saved_picture(tab) else ""
  [saved, tab.screen()] + tab.texts(css("[aria-pressed=true]"))
}

test "every shortcut does the same when it's kept down as when it's pressed once" {
  set_time_limit(3m)
  (tapped, held) = (open_midway("tapped"), open_midway("held"))
  for command in keys {
    chord = command.keys.replace("mod", "ctrl")
    tapped.press(chord)
    keep_down(held, chord.split('+').list(), 1)
    expect (chord, state_of(held)) == (chord, state_of(tapped))
  }
}
