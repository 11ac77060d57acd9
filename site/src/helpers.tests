// The steps and questions that the page tests share. Places are in the view's units, from the
// middle of the turtle, with y down and the ring at 1,000. ink.tests reads what's drawn.
import json
import test_tabs { BrowserTab, becomes_true, css, open_blank_tab, wait }
import ./ink { pixel_of }
import ./rules/sheet { Mode }
import ./rules/shapes
import ./rules/stroke { Stroke }

// Frames are few and the window is small, since a test's browser draws in software.
pub fn open_page(frame_rate: Int = 4, browser: Str = "tab", has_touch: Bool = false) -> BrowserTab {
  tab = open_blank_tab(browser: browser)
  if has_touch { tab.add_touch_screen() }
  tab.resize(1000, 560)
  tab.visit("/")
  tab.set_frame_rate(frame_rate)
  wait(500ms)
  tab
}

// Waiting

// Waits for any roll or repaint to end, and for the next frame. While the advice has the warning,
// it doesn't say whether the turtle is rolling back, so that gets time enough for half a turn.
pub fn settle(tab: BrowserTab) {
  expect becomes_true(10s, () => not tab.has_text(css(".advice"), "…"))
  wait(if says(tab) == undone_warning { 1750ms } else { 250ms })
}

pub fn reload(tab: BrowserTab) {
  tab.reload()
  settle(tab)
}

// The mouse

pub fn point_at(tab: BrowserTab, x: Int, y: Int) {
  (left, top) = pixel_of(tab, x, y)
  tab.point_at(css("#easel"), left, top)
}

// Leaves the button down.
pub fn drag(tab: BrowserTab, corners: [(Int, Int)]) {
  for at, (x, y) in corners {
    point_at(tab, x, y)
    if at == 0 { tab.pointer_down() }
  }
}

// Presses and lifts, and doesn't wait.
pub fn tap(tab: BrowserTab, x: Int, y: Int) {
  drag(tab, [(x, y)])
  tab.pointer_up()
}

// Makes a whole stroke, and settles. With no `width`, it keeps the one that's chosen.
pub fn paint(tab: BrowserTab, corners: [(Int, Int)], width: Str? = none) {
  if width is some(label) { tab.click(label) }
  drag(tab, corners)
  tab.pointer_up()
  settle(tab)
}

pub fn blot(tab: BrowserTab, x: Int, y: Int) {
  tab.click("Blot")
  tap(tab, x, y)
  settle(tab)
}

// Settles after the last click.
pub fn click_times(tab: BrowserTab, button: Str, times: Int) {
  for _ in 0..times { tab.click(button) }
  settle(tab)
}

// Fingers

// Leaves the finger down.
pub fn touch(tab: BrowserTab, x: Int, y: Int, finger: Int = 1) {
  (left, top) = pixel_of(tab, x, y)
  tab.finger_down(css("#easel"), left, top, finger: finger)
}

pub fn slide(tab: BrowserTab, x: Int, y: Int, finger: Int = 1) {
  (left, top) = pixel_of(tab, x, y)
  tab.finger_move(css("#easel"), left, top, finger: finger)
}

// Keys

pub fn press_times(tab: BrowserTab, key: Str, times: Int) {
  for _ in 0..times { tab.press(key) }
}

// The keys go down in their order, and the last one repeats.
pub fn keep_down(tab: BrowserTab, keys: [Str], repeats: Int) {
  for key in keys { tab.key_down(key) }
  for _ in 0..repeats { tab.key_repeat(keys[keys.size - 1]) }
  for key in reverse keys { tab.key_up(key) }
}

// The canvas comes after the three buttons that start a picture. The brush is then at (0, -480).
pub fn tab_to_easel(tab: BrowserTab) {
  press_times(tab, "tab", 4)
  expect tab.is_focused(css("#easel"))
}

// Things to paint

// Each side is 25 dabs long. The pointer goes a hair further, so that rounding can't lose the last.
pub const square: List<(Int, Int)> = [
  (-150, -800), (151, -800), (150, -499), (-151, -500), (-150, -801),
]

pub const cup: List<(Int, Int)> = [(-150, -800), (-150, -499), (151, -500), (150, -801)]
pub const tower: List<(Int, Int)> = [(0, -300), (0, -920)]
pub const anchor: List<(Int, Int)> = [(0, -300), (0, -877), (-241, -876), (241, -876)]
pub const half_anchor: List<(Int, Int)> = [(0, -300), (0, -877), (241, -876)]

// Heavy enough to lay the cup on its side.
pub const hook: List<(Int, Int)> = [(500, -750), (500, -300), (700, -300), (700, -600)]

// Leaves the square where it was painted, full of water.
pub fn catch_a_square(tab: BrowserTab) {
  paint(tab, square, width: "Fine")
  paint(tab, tower, width: "Huge")
}

pub fn catch_a_cupful(tab: BrowserTab) {
  paint(tab, cup, width: "Fine")
  paint(tab, tower, width: "Huge")
}

pub fn start_match(tab: BrowserTab) {
  tab.click("Two-player match")
  tab.click("Fine")
}

// The face is left as wet ink.
pub fn hold_and_paint_a_face(tab: BrowserTab) {
  tab.click("Hold still")
  paint(tab, [(-300, -900), (301, -900), (300, -299), (-301, -300), (-300, -901)], width: "Fine")
  paint(tab, [(-204, -780), (-59, -780), (-60, -635), (-205, -636), (-204, -781)], width: "Fine")
  paint(tab, [(60, -780), (205, -780), (204, -635), (59, -636), (60, -781)], width: "Fine")
  paint(tab, [(-120, -450), (121, -450)], width: "Bold")
}

// Show me

// Returns once the first stroke has been lifted, and well before the second begins.
pub fn show_one_stroke(tab: BrowserTab) {
  tab.click("Show me")
  wait(2s)
}

// That's the first stroke, and it's then hanging across (0, 770).
pub fn wait_for_the_cats_head() { wait(7s) }

pub fn wait_for_the_cat(tab: BrowserTab) {
  expect becomes_true(40s, () => tab.has_text(css(".advice"), "caught some blue"))
}

// What's saved

pub fn saved_picture(tab: BrowserTab) -> Text? { tab.stored(:local, "picture") }

// The page takes this for another tab's save.
pub fn store_picture(tab: BrowserTab, mode: Mode, strokes: [Stroke]) {
  tab.store(:local, "picture", json.encode(shapes.recipe_of(mode, strokes)))
}

// What the page says

pub const undone_warning = "Redo brings this picture back. Painting or starting afresh gives it up."

pub fn says(tab: BrowserTab) -> Text { tab.texts(css(".advice")).join("") }

// The drops that are caught, and those in the sea.
pub fn water(tab: BrowserTab) -> List<Text> { tab.texts(css(".water dd")) }
pub fn caught(tab: BrowserTab) -> Text { water(tab)[0] }

// The labels of the tools that are pressed in.
pub fn chosen(tab: BrowserTab) -> List<Text> { tab.texts(css(".tools [aria-pressed=true]")) }

pub fn is_mirroring(tab: BrowserTab) -> Bool { tab.attribute("Mirror", "aria-pressed") == "true" }

pub fn is_holding(tab: BrowserTab) -> Bool {
  expect tab.is_visible("Let go") != tab.is_visible("Hold still")
  tab.is_visible("Let go")
}
