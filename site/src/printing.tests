import test_tabs { BrowserTab, becomes_true, css, wait }
import ./helpers { catch_a_square, color_of_pixel, open_page }

with test_tabs

test "a print shows the picture, and is kept as a PNG" {
  set_time_limit(3m)
  tab = open_page()
  catch_a_square(tab)
  tab.click("Print")
  expect tab.texts(css("dialog h2")) == ["676 drops caught in 2 strokes."]
  tab.click("Keep this print")
  expect becomes_true(10s, () => tab.downloads().size == 1)

  file = tab.downloads()[0].body
  expect (file[1..4].utf8(), file.be32(16), file.be32(20)) == ("PNG", 1600, 2000)
  expect file.size > 1_000_000  // A blank sheet would compress to far less.

  // These are inside the square, on its top wall, and in the sky beside it.
  scale = tab.bounding_box(css("#print")).width / 1600.0
  colors = [(800.0, 387.0), (800.0, 286.0), (500.0, 387.0)].map(((x, y)) => {
    color_of_pixel(tab, css("#print"), x * scale, y * scale)
  })

  expect colors == [:blue, :pink, :paper]

  // The frame is on both plates, so its left side shows the slip as a pink edge and a blue one.
  outer = tab.color_at(css("#print"), 101.0 * scale, 400.0 * scale)
  inner = tab.color_at(css("#print"), 109.0 * scale, 400.0 * scale)
  expect outer.r > outer.g + 50 and inner.g > inner.r + 30
}

// This looks at (0, 770), where the first stroke of Show me comes to rest.
fn expect_heading_to_match_print(tab: BrowserTab) {
  scale = tab.bounding_box(css("#print")).width / 1600.0
  is_bare = color_of_pixel(tab, css("#print"), 800.0 * scale, 1296.0 * scale) == :blue
  expect tab.has_text(css("dialog h2"), if is_bare { "in 0 strokes." } else { "in 1 stroke." })
}

test "a print that's made during Show me is the one that its heading describes" {
  set_time_limit(3m)
  tab = open_page()
  tab.click("Show me")
  tab.click("Print")
  wait(3s)
  expect_heading_to_match_print(tab)
}

test "neither a repaint nor another tab changes the picture behind a print" {
  set_time_limit(3m)
  dot = `{"mode":"solo","strokes":[{"width":"bold","dabs":[{"x":0,"y":770}]}]}`
  tab = open_page()
  is_repainted_first = each(true, false)
  if is_repainted_first { tab.store(:local, "picture", dot) }
  expect becomes_true(2s, () => tab.is_enabled("Print"))
  tab.click("Print")
  tab.store(:local, "picture", dot)
  wait(1s)
  expect_heading_to_match_print(tab)
  expect tab.has_text(css("dialog h2"), "in 1 stroke.") == is_repainted_first
}
