// Where the buttons and figures are, on screens of many shapes, with a finger and with a mouse.
import random
import test_tabs { BoundingBox, BrowserTab, css, wait }
import ./helpers { click_times, drag, open_page, paint }
import ./ink { pixel_of }

with test_tabs

fn distance_to(box: BoundingBox, x: F64, y: F64) -> F64 {
  (across, down) = (x.clamp(box.x, box.x + box.width) - x, y.clamp(box.y, box.y + box.height) - y)
  (across * across + down * down).sqrt()
}

fn expect_buttons_to_fit(tab: BrowserTab, width: Int, height: Int) {
  easel = tab.bounding_box(css("#easel"))
  (x, y) = pixel_of(tab, 0, 0)

  // The ring's dots reach 4 units past it.
  radius = pixel_of(tab, 1004, 0).0 - x
  expect radius <= easel.x + x <= F64(width) - radius
  expect radius <= easel.y + y <= F64(height) - radius

  buttons = tab.bounding_boxes(css("button"))
  for at, button in buttons {
    expect distance_to(button, easel.x + x, easel.y + y) >= radius
    expect button.x >= 0.0 and button.x + button.width <= F64(width)
    expect button.y >= 0.0 and button.y + button.height <= F64(height)
    for other in buttons[..at] + tab.bounding_boxes(css(".advice, .figures")) {
      expect not button.overlaps(other)
    }
  }
}

fn expect_everything_to_fit(tab: BrowserTab, width: Int, height: Int) {
  tab.resize(width, height)
  for start in ["Two-player match", "New picture"] {
    tab.click(start)
    expect_buttons_to_fit(tab, width, height)
    figures = tab.bounding_boxes(css(".figure"))
    expect figures[0].y == figures[1].y and figures[1].x + figures[1].width <= F64(width)
  }
}

test "on a phone that's held sideways, the ring is clear and the figures are level" {
  tab = open_page(has_touch: each(true, false))
  tab.resize(375, 667)
  wait(250ms)
  expect_everything_to_fit(tab, 667, 375)
}

test "on the smallest phones, every button fits, the ring is clear and the figures are level" {
  set_time_limit(3m)
  tab = open_page(has_touch: each(true, false))
  for (width, height) in [(568, 320), (620, 320), (640, 340), (667, 375), (320, 568), (390, 800)] {
    expect_everything_to_fit(tab, width, height)
  }
}

test "on common screens, every button fits, the ring is clear and the figures are level" {
  set_time_limit(3m)
  tab = open_page(has_touch: each(true, false))
  for (width, height) in [
    (568, 320), (640, 360), (667, 331), (736, 414), (740, 360), (844, 390), (360, 640), (768, 1024),
    (1024, 768), (1280, 720), (390, 800), (320, 568), (375, 553), (650, 433), (722, 481),
  ] {
    expect_everything_to_fit(tab, width, height)
  }
}

test "in any wide window, every button fits, the ring is clear and the figures are level" {
  set_time_limit(3m)
  tab = open_page(has_touch: each(true, false))
  var rng = random.new(u64(each(0..3)))
  for _ in 0..10 {
    height = 320 + rng.below(300)
    expect_everything_to_fit(tab, max(568, (height * 3).ceil_div(2)) + rng.below(200), height)
  }
}

test "on a phone, the longest advice and Let go move no button onto the ring or off the screen" {
  set_time_limit(3m)
  tab = open_page(has_touch: each(true, false))
  tab.click(each("Hold still", "Two-player match"))
  paint(tab, [(0, 600)], width: "Bold")
  click_times(tab, "Undo", 1)
  for (width, height) in [(390, 800), (667, 375), (320, 568), (568, 320), (640, 320)] {
    tab.resize(width, height)
    expect_buttons_to_fit(tab, width, height)
  }
}

// Most of these are near the smallest sizes, where there's least to spare.
fn drawn_phones(seed: Int) -> List<(Int, Int)> {
  var rng = random.new(u64(seed)), sizes = List<(Int, Int)>()
  for spread in [10, 30, 30, 60, 60, 60, 120, 240] {
    height = 320 + rng.below(spread)
    sizes.push((max(568, (height * 3).ceil_div(2)) + rng.below(2 * spread), height))
    sizes.push((320 + rng.below(spread), 568 + rng.below(2 * spread)))
  }

  sizes
}

test "on any phone, either way up, it all fits, and no button is too low for a finger" {
  set_time_limit(3m)
  tab = open_page(has_touch: true)
  (start, seed) = each(("New picture", 0), ("Two-player match", 1))
  tab.click(start)
  paint(tab, [(0, 600)], width: "Bold")
  click_times(tab, "Undo", 1)
  for (width, height) in drawn_phones(seed) {
    tab.resize(width, height)
    expect_buttons_to_fit(tab, width, height)
    expect tab.bounding_boxes(css("button")).all(button => button.height >= 44.0)
  }
}

test "on an upright phone, everything fits, and the picture stays put as the words change" {
  tab = open_page()
  tab.resize(360, 640)
  wait(250ms)
  easel = tab.bounding_box(css("#easel"))
  tab.click("Two-player match")
  drag(tab, [(-700, -400), (800, -400)])
  expect tab.bounding_box(css("#easel")) == easel and easel.height >= 320.0
  expect not tab.overflows_horizontally(css("html"))
  for button in tab.bounding_boxes(css("button")) { expect button.y + button.height <= 640.0 }
}
