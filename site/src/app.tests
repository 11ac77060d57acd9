import test_tabs { css, wait }
import ./helpers {
  catch_a_square, click_times, drag, open_page, paint, settle, slide, tap, touch, tower, water,
}
import ./ink { color_at }

with test_tabs

test "the turtle floats half sunk in a sea that runs to both edges" {
  tab = open_page()
  for x in [-1400, -700, 800, 1400] {
    expect (color_at(tab, x, -30), color_at(tab, x, 30)) == (:paper, :blue)
  }
}

test "a tower stands while the brush is down, and then hangs under the turtle" {
  tab = open_page()
  drag(tab, [(-200, -200), (-600, -600)])
  wait(1s)
  expect (color_at(tab, -500, -500), color_at(tab, 0, 800)) == (:pink, :blue)
  tab.pointer_up()
  settle(tab)
  expect (color_at(tab, -500, -500), color_at(tab, 0, 800)) == (:paper, :purple)
}

test "wet ink shows under the pointer when the turtle lies on its side" {
  set_time_limit(3m)
  tab = open_page()
  paint(tab, [(800, 0)])
  drag(tab, [(-500, -500), (-700, -500)])
  wait(250ms)
  expect color_at(tab, -550, -500) == :pink
}

test "a second finger doesn't paint, and an interrupted touch leaves nothing" {
  tab = open_page()
  touch(tab, 0, -600)
  touch(tab, -600, -600, finger: 2)
  slide(tab, -580, -600, finger: 2)
  tab.finger_up(finger: 2)
  wait(2s)
  expect (color_at(tab, 0, -600), color_at(tab, -300, -600)) == (:pink, :paper)
  tab.cancel_touch()
  wait(6s)
  expect (color_at(tab, 0, -600), color_at(tab, 0, 600)) == (:paper, :blue)
}

test "a loop that's been swung through the sea comes up blue inside" {
  set_time_limit(3m)
  tab = open_page()
  catch_a_square(tab)
  expect [-870, -805, -650, -420].map(y => color_at(tab, 0, y)) == [:paper, :pink, :blue, :paper]
}

test "Undo rolls the turtle back, and Redo rolls it on again" {
  set_time_limit(3m)
  tab = open_page()
  catch_a_square(tab)
  tab.click("Undo")
  wait(250ms)
  expect color_at(tab, 0, -650) == :blue
  wait(2s)
  expect (color_at(tab, 0, -650), color_at(tab, 0, 800), color_at(tab, 0, 650))
    == (:paper, :purple, :blue)
  click_times(tab, "Redo", 1)
  expect color_at(tab, 0, -650) == :blue and tab.is_disabled("Redo")
}

test "Undo in the middle of a roll leaves a bare turtle" {
  tab = open_page()
  drag(tab, tower)
  tab.pointer_up()
  wait(1s)
  tab.click("Undo")
  wait(1s)
  expect (color_at(tab, 0, -650), color_at(tab, 0, 650)) == (:paper, :blue)
  expect tab.is_disabled("Undo")
}

test "a new picture can be undone" {
  set_time_limit(3m)
  tab = open_page()
  catch_a_square(tab)
  tab.click("New picture")
  wait(500ms)
  expect color_at(tab, 0, -650) == :paper
  tab.click("Undo")
  wait(500ms)
  expect color_at(tab, 0, -650) == :blue
}

test "the advice and the count of drops follow the picture" {
  set_time_limit(3m)
  tab = open_page()
  expect tab.has_text(css(".advice"), "Paint a cup") and water(tab) == ["0", "100,000"]
  catch_a_square(tab)

  // The square has 26 by 26 cells inside.
  expect tab.has_text(css(".advice"), "caught some blue") and water(tab) == ["676", "99,324"]
  tab.click("Undo")
  wait(2s)
  expect tab.has_text(css(".advice"), "something huge") and water(tab) == ["0", "100,000"]
}

test "a weight on the ring shows which side will go under" {
  tab = open_page()
  drag(tab, [(-180, -240), (-480, -640)])
  wait(500ms)
  expect (color_at(tab, -595, -785), color_at(tab, 595, -785)) == (:purple, :paper)
}

test "on a phone, everything fits, and the picture stays put as the words change" {
  tab = open_page()
  tab.resize(360, 640)
  wait(250ms)
  easel = tab.bounding_box(css("#easel"))
  tab.click("Two-player match")
  drag(tab, [(-700, -400), (800, -400)])
  expect tab.bounding_box(css("#easel")) == easel and easel.height >= 320.0
  expect not tab.overflows_horizontally(css("html"))
  for button in tab.bounding_boxes(css("button")) { expect button.y + button.height <= 640.0 }
}

test "a press on the shell or outside the ring does nothing" {
  tab = open_page()
  tap(tab, 0, -100)
  tap(tab, -1500, 200)
  expect tab.is_disabled("Undo")
}

test "clicking about at random breaks nothing" {
  set_time_limit(5m)
  tab = open_page(frame_rate: 1)
  tab.run_random_steps(30)
  expect tab.count(css("#easel")) == 1
}
