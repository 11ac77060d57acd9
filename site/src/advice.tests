// The line of advice, and which of its warnings comes first.
import math
import random
import test_tabs { css, wait }
import ./helpers {
  catch_a_square, click_times, drag, open_page, paint, point_at, says, settle, square, start_match,
  store_picture, tower, undone_warning, water,
}
import ./ink { color_at }
import ./rules/shapes { keel, lines, pebble, sheet_of }
import ./rules/vector { Vector }

with test_tabs

test "the advice and the count of drops follow the picture" {
  set_time_limit(3m)
  tab = open_page()
  expect tab.has_text(css(".advice"), "Paint a cup") and water(tab) == ["0", "100,000"]
  catch_a_square(tab)

  // The square has 26 by 26 cells inside.
  expect tab.has_text(css(".advice"), "caught some blue") and water(tab) == ["676", "99,324"]
  tab.click("Undo")
  wait(2s)
  expect tab.has_text(css(".advice"), "something huge") and water(tab) == ["0", "100,000"]
}

test "with Hold on, Blot's advice comes first for as long as Blot is chosen" {
  holding = "The turtle is holding still. Your ink stays wet until you let go."
  tab = open_page()
  tab.click("Hold still")
  expect says(tab) == holding
  tab.click("Blot")
  expect says(tab) == "There’s no caught water to blot. Choose a width to paint."
  tab.click("Bold")
  expect says(tab) == holding
}

const leak_warning = "Its head, flippers and tail leak. Close your loop on the shell."

test "an arch that ends on the head is warned of, and still catches nothing" {
  set_time_limit(3m)
  tab = open_page()
  tab.click("Fine")
  drag(tab, [(100, -200), (100, -500), (380, -500)])
  expect says(tab) == "Paint a cup on the turtle’s back, then lift the brush."
  point_at(tab, 380, -80)
  expect says(tab) == leak_warning

  tab.pointer_up()
  expect says(tab) == "The turtle is rolling…"
  settle(tab)
  paint(tab, tower, width: "Huge")
  expect water(tab) == ["0", "100,000"]
}

// Places on the upright turtle, read off its drawing: the head, each flipper, and the tail.
const on_limbs: List<(Int, Int)> = [
  (366, -100), (440, -50), (290, 10), (140, 170), (60, 255), (-212, 128), (-280, 175), (-305, 3),
]

// The first four are where the shell covers a limb, and the rest are just beside one.
const off_limbs: List<(Int, Int)> = [
  (230, 20), (150, 70), (-165, 70), (-255, 8), (366, -120), (345, 35), (470, -50), (0, 170),
  (160, 250), (-280, 100), (-305, -30), (-305, 35),
]

test "however the turtle lies, the warning of a leak shows over each bare limb, and nowhere else" {
  set_time_limit(3m)
  var rng = random.new(u64(each(0..4)))
  turn = rng.float() * math.tau
  (sine, cosine) = (turn.sin(), turn.cos())
  tab = open_page()
  paint(tab, [whole(800.0 * sine, 800.0 * cosine)], width: "Huge")

  drag(tab, [(0, 0)])
  for (x, y) in on_limbs + off_limbs {
    (across, down) = whole(F64(x) * cosine - F64(y) * sine, F64(x) * sine + F64(y) * cosine)
    point_at(tab, across, down)
    expect (x, y, says(tab) == leak_warning) == (x, y, on_limbs.has((x, y)))
  }
}

fn whole(x: F64, y: F64) -> (Int, Int) { (x.round().to_int_clamped(), y.round().to_int_clamped()) }

test "a brush that only hovers over the head isn't warned, and one that's pressed there is" {
  tab = open_page()
  point_at(tab, 380, -80)
  expect says(tab) != leak_warning
  tab.pointer_down()
  expect says(tab) == leak_warning
}

test "the warnings about ink and fouls come before the one about leaks" {
  set_time_limit(3m)
  tab = open_page()
  start_match(tab)
  drag(tab, [(380, -700), (380, -80)])
  expect says(tab) == leak_warning
  point_at(tab, 380, -410)
  point_at(tab, 380, -20)
  point_at(tab, 380, -80)
  expect says(tab) == "That’s all your ink. Lift the brush."
  tab.press("ctrl+z")
  tab.pointer_up()

  // Solid has a dot on the head, and the other two keep the turtle upright.
  strokes = [lines([(380, -80)]), lines([(-380, 900)]), lines([(0, 700)])]
  store_picture(tab, :duel, strokes)
  settle(tab)
  drag(tab, [(440, -50)])
  expect says(tab) == leak_warning
  point_at(tab, 380, -80)
  expect says(tab) == "You can’t paint on Solid’s land or water."
}

test "a brush that stops short of a lid says why" {
  raised = sheet_of(:duel, [shapes.cup(0, -500), keel(), pebble(300)])
  var brush = Brush(raised, :fine)
  for x in [-150.0, 150.0] { brush.drag_to(Vector { x, y: -715.0 }) }
  expect brush_trouble(brush, raised) == "You can’t seal Solid’s water in. Tip it out!"
}

test "a twin that's over the head is warned of, as the brush would be" {
  is_mirrored = each(true, false)
  var brush = Brush(Sheet(:solo), :fine, is_mirrored: is_mirrored)
  brush.drag_to(Vector { x: -380.0, y: -80.0 })
  expect (brush_trouble(brush, Sheet(:solo)) else "").contains("leak") == is_mirrored
}

test "a picture or a match that's all undone is warned of, until it's given up" {
  set_time_limit(3m)
  tab = open_page()
  tab.click(each("New picture", "Two-player match"))
  paint(tab, [(0, 600)], width: "Bold")
  click_times(tab, "Undo", 1)
  expect says(tab) == undone_warning and color_at(tab, 0, 800) == :blue
  tab.click("New picture")
  expect tab.has_text(css(".advice"), "Paint a cup") and tab.is_disabled("Redo")
  click_times(tab, "Undo", 1)
  expect says(tab) != undone_warning
}

test "the warning of giving a picture up shows while the turtle is still rolling back, in a match too" {
  set_time_limit(3m)
  tab = open_page()
  (start, figures) =
    each<(Str, List<Text>)>(("New picture", ["676", "99,324"]), ("Two-player match", ["0", "0"]))
  tab.click(start)
  catch_a_square(tab)
  tab.click("Undo")
  expect says(tab) == "The turtle is rolling…"
  settle(tab)

  tab.click("Undo")
  wait(250ms)
  expect says(tab) == undone_warning
  click_times(tab, "Redo", 2)
  expect tab.texts(css(".figure")) == figures and color_at(tab, 0, -650) == :blue
}

test "while the turtle rolls back, a leak is still warned of first, and painting gives the picture up" {
  set_time_limit(3m)
  tab = open_page()
  paint(tab, square, width: "Fine")
  tab.click("Undo")
  drag(tab, [(380, -80)])
  expect tab.has_text(css(".advice"), "leak")
  point_at(tab, 380, -300)
  expect says(tab) == undone_warning
  tab.pointer_up()
  expect says(tab) == "The turtle is rolling…" and tab.is_disabled("Redo")
}
