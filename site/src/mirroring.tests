// Mirror, and the twins that it paints.
import json
import test_tabs { BrowserTab, css, wait }
import ./helpers {
  blot, caught, click_times, drag, half_anchor, is_mirroring, keep_down, open_page, paint, point_at,
  press_times, reload, saved_picture, says, settle, tab_to_easel, wait_for_the_cat, water,
}
import ./ink { Color, Look, color_at, look_at }
import ./rules/angle { Angle }
import ./rules/recipe { Recipe }
import ./rules/sheet { Sheet }

with test_tabs

fn open_mirrored() -> BrowserTab {
  tab = open_page()
  expect not is_mirroring(tab)
  tab.click("Mirror")
  expect is_mirroring(tab)
  tab
}

// The colors at a place, and at its twin's.
fn colors_at(tab: BrowserTab, x: Int, y: Int) -> List<Color> {
  [color_at(tab, x, y), color_at(tab, -x, y)]
}

fn looks_at(tab: BrowserTab, x: Int, y: Int) -> List<Look> {
  [look_at(tab, x, y), look_at(tab, -x, y)]
}

test "half a face is painted whole, comes up upright, and counts as four strokes" {
  set_time_limit(5m)
  tab = open_mirrored()
  tab.click("Hold still")
  paint(tab, [(0, -900), (301, -900), (300, -299), (-1, -300)], width: "Fine")
  paint(tab, [(60, -780), (205, -780), (204, -635), (59, -636), (60, -781)], width: "Fine")
  paint(tab, [(0, -450), (121, -450)], width: "Bold")
  face = [(150, -900), (300, -600), (150, -300), (130, -780), (100, -450)]
  for (x, y) in face { expect looks_at(tab, x, y) == [:wet, :wet] }

  click_times(tab, "Let go", 1)
  paint(tab, half_anchor, width: "Huge")
  for (x, y) in face { expect looks_at(tab, x, y) == [:land, :land] }
  expect caught(tab) == "2,560"

  blot(tab, 0, -560)
  expect colors_at(tab, 130, -705) == [:blue, :blue] and color_at(tab, 0, -560) == :paper
  tab.click("Print")
  expect tab.texts(css("dialog h2")) == ["242 drops caught in 4 strokes."]
}

test "two squares roll once, are blotted apart, and come back with Mirror off" {
  set_time_limit(5m)
  tab = open_mirrored()
  paint(tab, [(200, -800), (501, -800), (500, -499), (199, -500), (200, -801)], width: "Fine")
  expect colors_at(tab, 350, 800) == [:purple, :purple]
  paint(tab, half_anchor, width: "Huge")
  expect water(tab) == ["1,352", "98,648"] and colors_at(tab, 350, -650) == [:blue, :blue]
  expect colors_at(tab, 100, -800) == [:paper, :paper]
  blot(tab, 350, -650)
  expect caught(tab) == "676" and colors_at(tab, 350, -650) == [:paper, :blue]

  reload(tab)
  expect not is_mirroring(tab) and caught(tab) == "676"
  click_times(tab, "Undo", 3)
  expect tab.is_disabled("Undo") and colors_at(tab, 350, 800) == [:blue, :blue]
  press_times(tab, "m", 2)
  expect tab.is_enabled("Redo") and not is_mirroring(tab)
  click_times(tab, "Redo", 2)
  expect caught(tab) == "1,352" and colors_at(tab, 350, -650) == [:blue, :blue]

  second = open_page()
  settle(second)
  expect caught(second) == "1,352" and colors_at(second, 350, -650) == [:blue, :blue]
  second.press("m")
  wait(250ms)
  expect is_mirroring(second) and not is_mirroring(tab)
}

test "on a tilted turtle, the twin shows level with the brush as it's dragged" {
  set_time_limit(3m)
  tab = open_page()
  paint(tab, [(300, -200), (760, -510)], width: "Huge")
  tab.click("Mirror")
  tab.click("Bold")
  drag(tab, [(400, -600), (521, -600)])
  wait(250ms)
  expect colors_at(tab, 460, -600) == [:pink, :pink]

  tab.pointer_up()
  settle(tab)
  expect colors_at(tab, 460, -600) == [:pink, :pink]
  expect colors_at(tab, 100, -600) == [:paper, :paper]
  (before, after) = angles_saved_by(tab)
  expect before % 900 != 0 and angle.turn_between(before, after).abs() < 10
}

// Where the turtle rests after each of the picture's two strokes.
fn angles_saved_by(tab: BrowserTab) -> (Angle, Angle) {
  steps = json.decode<Recipe>(saved_picture(tab) else "").steps
  first = Sheet(:solo).after_step(steps[0]) else panic("the page made this step")
  second = first.after_step(steps[1]) else panic("the page made this step")
  (first.picture.angle, second.picture.angle)
}

test "a stroke counts if only its twin is new, and the weight on the ring counts the twin" {
  set_time_limit(3m)
  tab = open_page()
  tab.click("Hold still")
  paint(tab, [(400, -600)], width: "Bold")
  expect looks_at(tab, 400, -600) == [:wet, :bare] and color_at(tab, 15, -985) == :paper

  tab.click("Mirror")
  drag(tab, [(400, -600)])
  wait(250ms)
  expect color_at(tab, 15, -985) == :purple
  tab.pointer_up()
  settle(tab)
  expect looks_at(tab, 400, -600) == [:wet, :wet] and color_at(tab, 15, -985) == :purple

  paint(tab, [(400, -600)], width: "Bold")
  click_times(tab, "Undo", 1)
  expect looks_at(tab, 400, -600) == [:wet, :bare] and is_mirroring(tab)
}

// This goes down across the bottom of a Huge cursor, or the lowest tick of Blot's.
fn has_cursor(tab: BrowserTab, x: Int) -> Bool {
  List.filled_by(16, step => look_at(tab, x, -570 + 3 * step)).any(look => look != :bare)
}

test "the twin has a cursor, and Blot's has no twin" {
  set_time_limit(3m)
  tab = open_page()
  tab.press("3")
  point_at(tab, 500, -600)
  for (key, has_twin) in [("3", false), ("m", true), ("4", false)] {
    tab.press(key)
    wait(250ms)
    expect has_cursor(tab, 500) and has_cursor(tab, -500) == has_twin
  }
}

// This goes down one of Stripy's bars.
fn is_striped(tab: BrowserTab, x: Int) -> Bool {
  colors = List.filled_by(12, step => color_at(tab, x, 650 + 8 * step))
  colors.has(:purple) and colors.has(:blue)
}

test "in a match, each player's pair is one turn" {
  set_time_limit(3m)
  tab = open_mirrored()
  tab.click("Two-player match")
  expect is_mirroring(tab)
  paint(tab, [(0, -500), (145, -500), (144, -801)], width: "Fine")
  expect colors_at(tab, 144, 700) == [:purple, :purple]
  expect says(tab).starts_with("Stripy, stroke 1 of 4.")

  tab.click("Huge")
  drag(tab, [(200, -600), (200, -841)])
  expect tab.attribute(css("progress"), "value") == "{110 - 2 * 21}"
  tab.pointer_up()
  settle(tab)
  expect is_striped(tab, 200) and is_striped(tab, -200)
  expect colors_at(tab, 144, -700) == [:pink, :pink]
  expect tab.texts(css(".scores .figure")) == ["460", "0"]
  expect says(tab).starts_with("Solid, stroke 2 of 4.")
}

test "the keyboard paints both halves, and M does nothing while the brush is down" {
  set_time_limit(3m)
  tab = open_page()
  tab.press("m")
  tab_to_easel(tab)
  for key in List.filled(10, "right") + ["space", "up", "up", "up"] { tab.press(key) }
  wait(250ms)
  expect colors_at(tab, 360, -540) == [:pink, :pink]
  tab.press("m")
  expect is_mirroring(tab)

  tab.press("escape")
  wait(250ms)
  expect colors_at(tab, 360, -540) == [:paper, :paper] and tab.is_disabled("Undo")
}

test "with Mirror on or off, Show me paints the same cat, and leaves Mirror as it was" {
  set_time_limit(5m)
  cats = [false, true].map(is_on => {
    tab = open_page(browser: "{is_on}")
    if is_on { tab.press("m") }
    tab.click("Show me")
    wait_for_the_cat(tab)
    expect is_mirroring(tab) == is_on
    cat = (water(tab), saved_picture(tab))
    tab.close()
    cat
  })

  expect cats[0] == cats[1]
}

test "Mirror stays on through Undo, Redo, other pictures, other tabs' saves and a held key" {
  set_time_limit(3m)
  (tab, other) = (open_page(), open_page())
  keep_down(tab, ["m"], 1)
  paint(other, [(0, 600)], width: "Bold")
  settle(tab)
  for button in ["New picture", "Undo", "Undo", "Redo", "Redo"] {
    click_times(tab, button, 1)
    expect is_mirroring(tab) and not is_mirroring(other)
  }
}
