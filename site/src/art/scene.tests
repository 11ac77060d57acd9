import test_tabs { BrowserTab }
import ../helpers { open_page, settle, store_picture }
import ../ink { Canvas, color_at, rgb_at }
import ../rules/angle { radians }
import ../rules/shapes { box, lines, recipe_of, sheet_of }

with test_tabs

// Goes out from the middle of the eye, across its outline. A fleck of grain never bares all of a
// pixel, but a gap between the inks does.
fn expect_pink_between_blues(tab: BrowserTab, canvas: Canvas, tilt: Tilt, outward: Vector) {
  places = List.filled_by(21, step => {
    tilt.to_view(Vector { x: 3.0, y: -655.0 } + outward * F64(68 + 3 * step)).rounded()
  })

  colors = [0, 10, 20].map(at => color_at(tab, places[at].x, places[at].y, canvas: canvas))
  expect colors == [:blue, :pink, :blue]
  for place in places { expect rgb_at(tab, place.x, place.y, canvas: canvas).g < 225 }
}

test "a Fine line between two pools has a pink middle and no paper beside it, however it leans" {
  set_time_limit(5m)
  strokes: List<Stroke> = [
    lines([(-250, -900), (250, -900), (250, -400), (-250, -400), (-250, -900)]),
    box(3, -655),
    lines([(0, 300), (0, 880), (-200, 880), (each(200, 310, 420), 880)], width: :huge),
  ]

  tilt = Tilt(radians(sheet_of(:solo, strokes).picture.angle))
  tab = open_page()
  tab.resize(1200, 1200)
  store_picture(tab, :solo, strokes)
  settle(tab)
  for canvas in Canvas.all {
    if canvas == :print { tab.click("Print") }

    // These cross two of its sides, and two of its corners.
    for (x, y) in [(-1.0, 0.0), (0.0, 1.0), (-1.0, -1.0), (1.0, 1.0)] {
      expect_pink_between_blues(tab, canvas, tilt, Vector { x, y })
    }
  }
}

// The mean of the green down an upright line in the sky, which evens out the grain.
fn green_down(tab: BrowserTab, canvas: Canvas, x: Int) -> Int {
  List.filled_by(20, step => rgb_at(tab, x, -900 + 20 * step, canvas: canvas).g).sum() / 20
}

test "Mirror's line is faint, upright on a tilted turtle, and not on the print" {
  set_time_limit(3m)
  tab = open_page()
  tab.resize(1200, 1200)
  store_picture(tab, :solo, [lines([(600, -400)])])
  settle(tab)
  expect green_down(tab, :easel, 1) > 230

  tab.click("Mirror")
  settle(tab)
  expect 160 < green_down(tab, :easel, 1) < 215
  expect [-20, 20].all(x => green_down(tab, :easel, x) > 230)
  tab.click("Print")
  expect [1, 8].all(x => green_down(tab, :print, x) > 230)
}

test "the dotted ring is on the easel, and not on the print" {
  set_time_limit(3m)
  tab = open_page()
  tab.resize(1200, 1200)
  settle(tab)
  for canvas in Canvas.all {
    if canvas == :print { tab.click("Print") }

    // This is six dots' worth of the ring, in the sky on the left.
    is_inked = List.filled_by(80, step => Tilt(0.2 + F64(step) / 300.0)).any(tilt => {
      place = tilt.to_view(Vector { x: -1000.0 }).rounded()
      rgb_at(tab, place.x, place.y, canvas: canvas).g < 200
    })

    expect is_inked == (canvas == :easel)
  }
}
