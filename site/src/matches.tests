// A match, as it's played on the page. Its rules are tested in rules/.
import test_tabs { css, wait }
import ./helpers { cup, drag, hook, open_page, paint, point_at, says, settle, start_match, tower }
import ./ink { color_at }

with test_tabs

test "a whole match, in which a cup scores twice and is then tipped out" {
  set_time_limit(5m)
  tab = open_page()
  start_match(tab)
  expect says(tab) == "Solid, stroke 1 of 4. Paint an open cup or a hook."
  paint(tab, cup)
  expect says(tab) == "Stripy, stroke 1 of 4. Paint an open cup or a hook."
  expect tab.texts(css(".has-turn dt")) == ["Stripy"]
  paint(tab, tower, width: "Huge")

  // The cup is 26 cells wide and its floor is at -520, which gives the height of its water.
  held = tab.texts(css(".solid .figure"))[0].to_int() else panic("the score isn't a number")
  surface = -520 - held * 10 / 26
  expect (color_at(tab, -100, surface + 15), color_at(tab, -100, surface - 25)) == (:blue, :paper)
  expect tab.texts(css(".held")) == ["holds {held}", "holds 0"]

  paint(tab, [(0, -300)])
  expect says(tab) == "Stripy, stroke 2 of 4. Tip out your rival’s water!"
  paint(tab, hook)
  expect tab.texts(css(".held")) == ["holds 0", "holds 0"]

  tab.click("Fine")
  for x in [-60, 60, -120, 120] { paint(tab, [(x, -950)]) }
  expect says(tab) == "Solid wins, {(2 * held).with_commas()} to 0."
  wait(2s)
  expect tab.texts(css("dialog h2")) == [says(tab)]

  tab.click("Close")
  drag(tab, [(0, -800)])
  wait(2s)
  expect color_at(tab, 0, -800) == :paper and tab.count(css("dialog")) == 0
}

test "the ink runs out, and the rival's land stops the brush" {
  set_time_limit(3m)
  tab = open_page()
  start_match(tab)
  drag(tab, [(-700, -400), (-579, -400)])
  expect tab.attribute(css("progress"), "value") == "99"
  point_at(tab, 800, -400)
  wait(250ms)
  expect says(tab) == "That’s all your ink. Lift the brush."
  expect (color_at(tab, 590, -400), color_at(tab, 660, -400)) == (:pink, :paper)

  tab.pointer_up()
  settle(tab)
  drag(tab, [(0, 300), (0, 600)])
  expect says(tab) == "You can’t paint on Solid’s land or water."
}

test "the second player's land is striped, and Undo gives a turn back" {
  set_time_limit(3m)
  tab = open_page()
  start_match(tab)
  paint(tab, [(0, 600)], width: "Huge")
  drag(tab, tower)
  wait(250ms)
  along_the_line = List.filled_by(12, step => color_at(tab, 0, -500 - 8 * step))
  expect along_the_line.has(:pink) and along_the_line.has(:paper)

  tab.pointer_up()
  tab.click("Undo")
  wait(1s)
  expect says(tab).starts_with("Stripy, stroke 1 of 4.")
}

test "a match in which no water is caught is a tie, and its print opens by itself" {
  set_time_limit(3m)
  tab = open_page()
  start_match(tab)
  for dot in 0..8 {
    paint(tab, [(0, 300 + 80 * dot)])
    if dot == 1 {
      expect says(tab)
        == "Solid, stroke 2 of 4. Water you hold above the sea scores after every roll."
    }
  }

  expect says(tab) == "It’s a tie, at 0 each."
  wait(2s)
  expect tab.texts(css("dialog h2")) == ["It’s a tie, at 0 each."]
}
