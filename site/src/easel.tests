import test_tabs { BrowserTab, css, wait }
import ./helpers { color_at, open_page, pixel_of }

with test_tabs

fn touch(tab: BrowserTab, x: Int, y: Int, finger: Int) {
  (left, top) = pixel_of(tab, x, y)
  tab.finger_down(css("#easel"), left, top, finger: finger)
}

test "a thumb that rests outside the ring doesn't stop a finger from painting" {
  tab = open_page()
  touch(tab, -1800, 200, 1)
  touch(tab, 0, 600, 2)
  tab.finger_up(finger: 2)
  wait(2s)
  expect color_at(tab, 0, 600) == :purple and tab.is_enabled("Undo")
}

test "a finger with no stroke of its own has no say in the next one" {
  set_time_limit(3m)
  tab = open_page()

  // Its press is ignored, or its stroke is taken back.
  touch(tab, each(-1800, -600), 200, 1)
  tab.press("ctrl+z")
  if each(true, false) {
    tab.press_in("Show me", "enter")
    tab.finger_up(finger: 1)
  } else {
    touch(tab, 0, 770, 2)
    tab.finger_up(finger: 1)
    expect tab.is_disabled("Undo")
    tab.finger_up(finger: 2)
  }

  wait(7s)
  expect color_at(tab, 0, 770) == :purple
}
