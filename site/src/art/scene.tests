import test_tabs { BrowserTab, css }
import ../helpers { color_of_pixel, open_page, pixel_of, settle, store_picture }
import ../rules/angle { radians }
import ../rules/shapes { box, lines, recipe_of, sheet_of }

with test_tabs

// Where a place in the view is, on the easel or on the print.
fn pixel_on(tab: BrowserTab, canvas: Str, place: Vector) -> (F64, F64) {
  if canvas == "#easel" { return pixel_of(tab, place.rounded().x, place.rounded().y) }

  scale = tab.bounding_box(css(canvas)).width / 2150.0
  ((1075.0 + 0.86 * place.x) * scale, (1343.75 - 265.0 + 0.86 * place.y) * scale)
}

// Goes out from the middle of the eye, across its outline. A fleck of grain never bares all of a
// pixel, but a gap between the inks does.
fn expect_pink_between_blues(tab: BrowserTab, canvas: Str, tilt: Tilt, outward: Vector) {
  pixels = List.filled_by(21, step => {
    pixel_on(tab, canvas, tilt.to_view(Vector { x: 3.0, y: -655.0 } + outward * F64(68 + 3 * step)))
  })

  colors = [0, 10, 20].map(at => color_of_pixel(tab, css(canvas), pixels[at].0, pixels[at].1))
  expect colors == [:blue, :pink, :blue]
  for (left, top) in pixels { expect tab.color_at(css(canvas), left, top).g < 225 }
}

test "a Fine line between two pools has a pink middle and no paper beside it, however it leans" {
  set_time_limit(5m)
  strokes: List<Stroke> = [
    lines([(-250, -900), (250, -900), (250, -400), (-250, -400), (-250, -900)]),
    box(3, -655),
    lines([(0, 300), (0, 880), (-200, 880), (each(200, 310, 420), 880)], width: :huge),
  ]

  tilt = Tilt(radians(sheet_of(:solo, strokes).picture.angle))
  tab = open_page()
  tab.resize(1200, 1200)
  store_picture(tab, :solo, strokes)
  settle(tab)
  for canvas in ["#easel", "#print"] {
    if canvas == "#print" { tab.click("Print") }

    // These cross two of its sides, and two of its corners.
    for (x, y) in [(-1.0, 0.0), (0.0, 1.0), (-1.0, -1.0), (1.0, 1.0)] {
      expect_pink_between_blues(tab, canvas, tilt, Vector { x, y })
    }
  }
}

// The mean of the green down an upright line in the sky, which evens out the grain.
fn green_down(tab: BrowserTab, canvas: Str, x: F64) -> Int {
  places =
    List.filled_by(20, step => pixel_on(tab, canvas, Vector { x, y: -900.0 + 20.0 * F64(step) }))
  places.sum(((left, top)) => Int(tab.color_at(css(canvas), left, top).g)) / places.size
}

test "Mirror's line is faint, upright on a tilted turtle, and not on the print" {
  set_time_limit(3m)
  tab = open_page()
  tab.resize(1200, 1200)
  store_picture(tab, :solo, [lines([(600, -400)])])
  settle(tab)
  expect green_down(tab, "#easel", 1.0) > 230

  tab.click("Mirror")
  settle(tab)
  expect 160 < green_down(tab, "#easel", 1.0) < 215
  expect [-20.0, 20.0].all(x => green_down(tab, "#easel", x) > 230)
  tab.click("Print")
  expect [1.0, 8.0].all(x => green_down(tab, "#print", x) > 230)
}

test "the dotted ring is on the easel, and not on the print" {
  set_time_limit(3m)
  tab = open_page()
  tab.resize(1200, 1200)
  settle(tab)
  for canvas in ["#easel", "#print"] {
    if canvas == "#print" { tab.click("Print") }

    // This is six dots' worth of the ring, in the sky on the left.
    is_inked = List.filled_by(80, step => Tilt(0.2 + F64(step) / 300.0)).any(tilt => {
      (left, top) = pixel_on(tab, canvas, tilt.to_view(Vector { x: -1000.0 }))
      tab.color_at(css(canvas), left, top).g < 200
    })

    expect is_inked == (canvas == "#easel")
  }
}
