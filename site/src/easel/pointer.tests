import random
import test_tabs { css, wait }
import ../helpers {
  drag, open_page, point_at, saved_picture, says, settle, slide, tap, touch, wait_for_the_cats_head,
}
import ../ink { color_at }

with test_tabs

test "a press on the shell or outside the ring does nothing" {
  tab = open_page()
  tap(tab, 0, -100)
  tap(tab, -1500, 200)
  expect tab.is_disabled("Undo")
}

test "a second finger doesn't paint, and an interrupted touch leaves nothing" {
  tab = open_page()
  touch(tab, 0, -600)
  touch(tab, -600, -600, finger: 2)
  slide(tab, -580, -600, finger: 2)
  tab.finger_up(finger: 2)
  wait(2s)
  expect (color_at(tab, 0, -600), color_at(tab, -300, -600)) == (:pink, :paper)
  tab.cancel_touch()
  wait(6s)
  expect (color_at(tab, 0, -600), color_at(tab, 0, 600)) == (:paper, :blue)
}

test "a thumb that rests outside the ring doesn't stop a finger from painting" {
  tab = open_page()
  touch(tab, -1800, 200)
  touch(tab, 0, 600, finger: 2)
  tab.finger_up(finger: 2)
  wait(2s)
  expect color_at(tab, 0, 600) == :purple and tab.is_enabled("Undo")
}

test "a finger with no stroke of its own has no say in the next one" {
  set_time_limit(3m)
  tab = open_page()

  // Its press is ignored, or its stroke is taken back.
  touch(tab, each(-1800, -600), 200)
  tab.press("ctrl+z")
  if each(true, false) {
    tab.press_in("Show me", "enter")
    tab.finger_up()
  } else {
    touch(tab, 0, 770, finger: 2)
    tab.finger_up()
    expect tab.is_disabled("Undo")
    tab.finger_up(finger: 2)
  }

  wait_for_the_cats_head()
  expect color_at(tab, 0, 770) == :purple
}

test "going to another tab drops the pointer's stroke, and nothing more is painted" {
  tab = open_page()
  drag(tab, [(0, -300), (0, -600)])
  tab.hide()
  tab.show()
  point_at(tab, 300, -600)
  tab.pointer_up()
  settle(tab)
  expect [(0, -450), (150, -600), (0, 450)].map(((x, y)) => color_at(tab, x, y))
    == [:paper, :paper, :blue]
  expect tab.is_disabled("Undo") and saved_picture(tab) is none
}

test "turning the phone drops the stroke, which uses no turn, and the next one paints as usual" {
  set_time_limit(3m)
  tab = open_page(has_touch: true)
  tab.resize(390, 800)
  is_match = each(false, true)
  if is_match { tab.click("Two-player match") }
  untouched = (says(tab), saved_picture(tab))
  touch(tab, 300, -300)
  slide(tab, 500, -300)
  tab.resize(800, 390)
  slide(tab, 500, 600)
  tab.finger_up()
  wait(250ms)
  expect (says(tab), saved_picture(tab)) == untouched
  expect color_at(tab, 400, -300) == :paper and tab.is_enabled("Undo") == is_match
  expect tab.has_text(css(".advice"), "Solid, stroke 1 of 4.") == is_match

  touch(tab, 0, 600)
  tab.finger_up()
  settle(tab)
  expect color_at(tab, 0, 600) == :purple
}

test "Show me's stroke carries on through a change of size, even just after a pointer's" {
  set_time_limit(3m)
  tab = open_page()
  tap(tab, 0, 0)
  tab.click("Show me")
  wait(1s)
  tab.resize(900, 600)
  wait_for_the_cats_head()
  expect color_at(tab, 0, 770) == :purple
}

// The window may change by a pixel or by a lot, in one direction or both, or go and come back.
test "a pointer's stroke is kept exactly if the window has stayed the same size" {
  set_time_limit(3m)
  (tool, seed) = each(("Bold", 0), ("Mirror", 1), ("Hold still", 2), ("Two-player match", 3))
  var rng = random.new(u64(seed)), size = (1000, 560)
  tab = open_page()
  tab.click(tool)
  for _ in 0..8 {
    (saved, is_finger) = (saved_picture(tab), rng.below(2) == 0)
    if is_finger { touch(tab, 300, 500) } else { drag(tab, [(300, 500)]) }

    var has_changed = false
    for _ in 0..1 + rng.below(2) {
      next = [size, size, (1000, 560), (1001, 560), (1000, 559), (560, 700)][rng.below(6)]
      has_changed = has_changed or next != size
      size = next
      tab.resize(size.0, size.1)
    }

    if rng.below(2) == 0 {
      if is_finger { slide(tab, 300, 700) } else { point_at(tab, 300, 700) }
    }

    if is_finger { tab.finger_up() } else { tab.pointer_up() }
    expect (saved_picture(tab) == saved) == has_changed
    if not has_changed { tab.press("ctrl+z") }
  }
}
