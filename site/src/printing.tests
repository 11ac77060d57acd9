import test_tabs { BrowserTab, becomes_true, css, wait }
import ./helpers { catch_a_square, open_page }
import ./ink { color_at, rgb_at }

with test_tabs

test "a print shows the picture, and is kept as a PNG" {
  set_time_limit(3m)
  tab = open_page()
  catch_a_square(tab)
  tab.click("Print")
  expect tab.texts(css("dialog h2")) == ["676 drops caught in 2 strokes."]
  tab.click("Keep this print")
  expect becomes_true(10s, () => tab.downloads().size == 1)

  file = tab.downloads()[0].body
  expect (file[1..4].utf8(), file.be32(16), file.be32(20)) == ("PNG", 1600, 2000)
  expect file.size > 1_000_000  // A blank sheet would compress to far less.

  // These are inside the square, on its top wall, and in the sky beside it.
  expect [(0, -650), (0, -807), (-469, -650)].map(((x, y)) => color_at(tab, x, y, canvas: :print))
    == [:blue, :pink, :paper]

  // The frame is on both plates, so its left side shows the slip as a pink edge and a blue one.
  outer = rgb_at(tab, -1092, -629, canvas: :print)
  inner = rgb_at(tab, -1080, -629, canvas: :print)
  expect outer.r > outer.g + 50 and inner.g > inner.r + 30
}

// This looks where the first stroke of Show me comes to rest.
fn expect_heading_to_match_print(tab: BrowserTab) {
  is_bare = color_at(tab, 0, 770, canvas: :print) == :blue
  expect tab.has_text(css("dialog h2"), if is_bare { "in 0 strokes." } else { "in 1 stroke." })
}

test "a print that's made during Show me is the one that its heading describes" {
  set_time_limit(3m)
  tab = open_page()
  tab.click("Show me")
  tab.click("Print")
  wait(3s)
  expect_heading_to_match_print(tab)
}

test "neither a repaint nor another tab changes the picture behind a print" {
  set_time_limit(3m)
  dot = `{"mode":"solo","strokes":[{"width":"bold","dabs":[{"x":0,"y":770}]}]}`
  tab = open_page()
  is_repainted_first = each(true, false)
  if is_repainted_first { tab.store(:local, "picture", dot) }
  expect becomes_true(2s, () => tab.is_enabled("Print"))
  tab.click("Print")
  tab.store(:local, "picture", dot)
  wait(1s)
  expect_heading_to_match_print(tab)
  expect tab.has_text(css("dialog h2"), "in 1 stroke.") == is_repainted_first
}
