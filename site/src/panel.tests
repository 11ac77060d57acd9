import math
import random
import test_tabs { BrowserTab, css, wait }
import ./helpers {
  cup, drag, hook, open_page, paint, point_at, says, settle, store_picture, tower, water,
}
import ./ink { color_at }
import ./rules/shapes

with test_tabs

fn start_match() -> BrowserTab {
  tab = open_page()
  tab.click("Two-player match")
  tab.click("Fine")
  tab
}

test "a whole match, in which a cup scores twice and is then tipped out" {
  set_time_limit(5m)
  tab = start_match()
  expect says(tab) == "Solid, stroke 1 of 4. Paint an open cup or a hook."
  paint(tab, cup)
  expect says(tab) == "Stripy, stroke 1 of 4. Paint an open cup or a hook."
  expect tab.texts(css(".has-turn dt")) == ["Stripy"]
  paint(tab, tower, width: "Huge")

  // The cup is 26 cells wide and its floor is at -520, which gives the height of its water.
  held = tab.texts(css(".solid .figure"))[0].to_int() else panic("the score isn't a number")
  surface = -520 - held * 10 / 26
  expect (color_at(tab, -100, surface + 15), color_at(tab, -100, surface - 25)) == (:blue, :paper)
  expect tab.texts(css(".held")) == ["holds {held}", "holds 0"]

  paint(tab, [(0, -300)])
  expect says(tab) == "Stripy, stroke 2 of 4. Tip out your rival’s water!"
  paint(tab, hook)
  expect tab.texts(css(".held")) == ["holds 0", "holds 0"]

  tab.click("Fine")
  for x in [-60, 60, -120, 120] { paint(tab, [(x, -950)]) }
  expect says(tab) == "Solid wins, {(2 * held).with_commas()} to 0."
  wait(2s)
  expect tab.texts(css("dialog h2")) == [says(tab)]

  tab.click("Close")
  drag(tab, [(0, -800)])
  wait(2s)
  expect color_at(tab, 0, -800) == :paper and tab.count(css("dialog")) == 0
}

test "the ink runs out, and the rival's land stops the brush" {
  set_time_limit(3m)
  tab = start_match()
  drag(tab, [(-700, -400), (-579, -400)])
  expect tab.attribute(css("progress"), "value") == "99"
  point_at(tab, 800, -400)
  wait(250ms)
  expect says(tab) == "That’s all your ink. Lift the brush."
  expect (color_at(tab, 590, -400), color_at(tab, 660, -400)) == (:pink, :paper)

  tab.pointer_up()
  settle(tab)
  drag(tab, [(0, 300), (0, 600)])
  expect says(tab) == "You can’t paint on Solid’s land or water."
}

test "the second player's land is striped, and Undo gives a turn back" {
  set_time_limit(3m)
  tab = start_match()
  paint(tab, [(0, 600)], width: "Huge")
  drag(tab, tower)
  wait(250ms)
  along_the_line = List.filled_by(12, step => color_at(tab, 0, -500 - 8 * step))
  expect along_the_line.has(:pink) and along_the_line.has(:paper)

  tab.pointer_up()
  tab.click("Undo")
  wait(1s)
  expect says(tab).starts_with("Stripy, stroke 1 of 4.")
}

const leak_warning = "Its head, flippers and tail leak. Close your loop on the shell."

test "an arch that ends on the head is warned of, and still catches nothing" {
  set_time_limit(3m)
  tab = open_page()
  tab.click("Fine")
  drag(tab, [(100, -200), (100, -500), (380, -500)])
  expect says(tab) == "Paint a cup on the turtle’s back, then lift the brush."
  point_at(tab, 380, -80)
  expect says(tab) == leak_warning

  tab.pointer_up()
  expect says(tab) == "The turtle is rolling…"
  settle(tab)
  paint(tab, tower, width: "Huge")
  expect water(tab) == ["0", "100,000"]
}

// Places on the upright turtle, read off its drawing: the head, each flipper, and the tail.
const on_limbs: List<(Int, Int)> = [
  (366, -100), (440, -50), (290, 10), (140, 170), (60, 255), (-212, 128), (-280, 175), (-305, 3),
]

// The first four are where the shell covers a limb, and the rest are just beside one.
const off_limbs: List<(Int, Int)> = [
  (230, 20), (150, 70), (-165, 70), (-255, 8), (366, -120), (345, 35), (470, -50), (0, 170),
  (160, 250), (-280, 100), (-305, -30), (-305, 35),
]

test "however the turtle lies, the warning shows over each bare limb, and nowhere else" {
  set_time_limit(3m)
  var rng = random.new(u64(each(0..4)))
  turn = rng.float() * math.tau
  (sine, cosine) = (turn.sin(), turn.cos())
  tab = open_page()
  paint(tab, [whole(800.0 * sine, 800.0 * cosine)], width: "Huge")

  drag(tab, [(0, 0)])
  for (x, y) in on_limbs + off_limbs {
    (across, down) = whole(F64(x) * cosine - F64(y) * sine, F64(x) * sine + F64(y) * cosine)
    point_at(tab, across, down)
    expect (x, y, says(tab) == leak_warning) == (x, y, on_limbs.has((x, y)))
  }
}

fn whole(x: F64, y: F64) -> (Int, Int) { (x.round().to_int_clamped(), y.round().to_int_clamped()) }

test "a brush that only hovers over the head isn't warned, and one that's pressed there is" {
  tab = open_page()
  point_at(tab, 380, -80)
  expect says(tab) != leak_warning
  tab.pointer_down()
  expect says(tab) == leak_warning
}

test "the warnings about ink and fouls come before the one about leaks" {
  set_time_limit(3m)
  tab = start_match()
  drag(tab, [(380, -700), (380, -80)])
  expect says(tab) == leak_warning
  point_at(tab, 380, -410)
  point_at(tab, 380, -20)
  point_at(tab, 380, -80)
  expect says(tab) == "That’s all your ink. Lift the brush."
  tab.press("ctrl+z")
  tab.pointer_up()

  // Solid has a dot on the head, and the other two keep the turtle upright.
  strokes = [shapes.lines([(380, -80)]), shapes.lines([(-380, 900)]), shapes.lines([(0, 700)])]
  store_picture(tab, :duel, strokes)
  settle(tab)
  drag(tab, [(440, -50)])
  expect says(tab) == leak_warning
  point_at(tab, 380, -80)
  expect says(tab) == "You can’t paint on Solid’s land or water."
}
