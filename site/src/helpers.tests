// Steps and questions that the page tests share. Places are in the view's units, from the middle of
// the turtle.
import test_tabs { BrowserTab, becomes_true, css, open_blank_tab, wait }

pub type Color = paper | pink | blue | purple

// Frames are few and the window is small, since a test's browser draws in software.
pub fn open_page(frame_rate: Int = 4, browser: Str = "tab", has_touch: Bool = false) -> BrowserTab {
  tab = open_blank_tab(browser: browser)
  if has_touch { tab.add_touch_screen() }
  tab.resize(1000, 560)
  tab.visit("/")
  tab.set_frame_rate(frame_rate)
  wait(500ms)
  tab
}

pub fn pixel_of(tab: BrowserTab, x: Int, y: Int) -> (F64, F64) {
  box = tab.bounding_box(css("#easel"))
  scale = min(box.width, box.height) / 2150.0
  (box.width / 2.0 + F64(x) * scale, box.height / 2.0 + F64(y) * scale)
}

pub fn color_at(tab: BrowserTab, x: Int, y: Int) -> Color {
  (left, top) = pixel_of(tab, x, y)
  color_of_pixel(tab, css("#easel"), left, top)
}

// Pink ink absorbs green, and blue absorbs red. Of three pixels the darkest counts, since one may
// be a fleck of grain.
pub fn color_of_pixel(tab: BrowserTab, canvas: Str, left: F64, top: F64) -> Color {
  pixels = [-1.0, 0.0, 1.0].map(step => tab.color_at(canvas, left + step, top))
  pixel = pixels.min_by(color => color.r + color.g) else panic("there are three")
  match (pixel.g < 110, pixel.r < 140) {
    (false, false) => :paper
    (true, false) => :pink
    (false, true) => :blue
    (true, true) => :purple
  }
}

pub fn point_at(tab: BrowserTab, x: Int, y: Int) {
  (left, top) = pixel_of(tab, x, y)
  tab.point_at(css("#easel"), left, top)
}

// Leaves the button down.
pub fn drag(tab: BrowserTab, corners: [(Int, Int)]) {
  for at, (x, y) in corners {
    point_at(tab, x, y)
    if at == 0 { tab.pointer_down() }
  }
}

// Makes a stroke, and waits for the roll.
pub fn paint(tab: BrowserTab, corners: [(Int, Int)]) {
  drag(tab, corners)
  tab.pointer_up()
  wait(6s)
}

// Waits for any roll or repaint to end, and for the next frame. While the advice has the warning,
// it doesn't say whether the turtle is rolling back, so that gets time enough for half a turn.
pub fn settle(tab: BrowserTab) {
  expect becomes_true(10s, () => not tab.has_text(css(".advice"), "…"))
  wait(if says(tab) == undone_warning { 1750ms } else { 250ms })
}

// Each side is 25 dabs long. The pointer goes a hair further, so that rounding can't lose the last.
pub const square: List<(Int, Int)> = [
  (-150, -800), (151, -800), (150, -499), (-151, -500), (-150, -801),
]

pub const cup: List<(Int, Int)> = [(-150, -800), (-150, -499), (151, -500), (150, -801)]
pub const tower: List<(Int, Int)> = [(0, -300), (0, -920)]

// Leaves the square where it was painted, full of water.
pub fn catch_a_square(tab: BrowserTab) {
  tab.click("Fine")
  paint(tab, square)
  tab.click("Huge")
  paint(tab, tower)
}

// Paints with this width, and waits for any roll.
pub fn paint_with(tab: BrowserTab, width: Str, corners: [(Int, Int)]) {
  tab.click(width)
  drag(tab, corners)
  tab.pointer_up()
  settle(tab)
}

pub fn click_times(tab: BrowserTab, button: Str, times: Int) {
  for _ in 0..times { tab.click(button) }
  settle(tab)
}

pub fn reload(tab: BrowserTab) {
  tab.reload()
  settle(tab)
}

pub fn says(tab: BrowserTab) -> Text { tab.texts(css(".advice")).join("") }

pub const undone_warning = "Redo brings this picture back. Painting or starting afresh gives it up."

// The face is left as wet ink.
pub fn hold_and_paint_a_face(tab: BrowserTab) {
  tab.click("Hold still")
  paint_with(tab, "Fine", [(-300, -900), (301, -900), (300, -299), (-301, -300), (-300, -901)])
  paint_with(tab, "Fine", [(-204, -780), (-59, -780), (-60, -635), (-205, -636), (-204, -781)])
  paint_with(tab, "Fine", [(60, -780), (205, -780), (204, -635), (59, -636), (60, -781)])
  paint_with(tab, "Bold", [(-120, -450), (121, -450)])
}

pub const anchor: List<(Int, Int)> = [(0, -300), (0, -877), (-241, -876), (241, -876)]

pub const half_anchor: List<(Int, Int)> = [(0, -300), (0, -877), (241, -876)]

pub type Look = bare | wet | land

// For a place above the sea. Wet ink takes out some of the paper's green, and land nearly all.
pub fn look_at(tab: BrowserTab, x: Int, y: Int) -> Look {
  (left, top) = pixel_of(tab, x, y)
  green = [-1.0, 0.0, 1.0].sum(step => Int(tab.color_at(css("#easel"), left + step, top).g)) / 3
  if green > 215 { :bare } else if green > 140 { :wet } else { :land }
}

// The drops that are caught, and those in the sea.
pub fn water(tab: BrowserTab) -> List<Text> { tab.texts(css(".water dd")) }
