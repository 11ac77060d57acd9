import test_tabs { BrowserTab, css, wait }
import ./helpers { color_at, open_page, pixel_of }

with test_tabs

fn touch(tab: BrowserTab, x: Int, y: Int, finger: Int) {
  (left, top) = pixel_of(tab, x, y)
  tab.finger_down(css("#easel"), left, top, finger: finger)
}

test "a thumb that rests outside the ring doesn't stop a finger from painting" {
  tab = open_page()
  touch(tab, -1800, 200, 1)
  touch(tab, 0, 600, 2)
  tab.finger_up(finger: 2)
  wait(2s)
  expect color_at(tab, 0, 600) == :purple and tab.is_enabled("Undo")
}
