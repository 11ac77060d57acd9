// Undo and Redo in one tab, with no reload.
import test_tabs { wait }
import ./helpers { catch_a_square, click_times, drag, open_page, tower }
import ./ink { color_at }

with test_tabs

test "Undo rolls the turtle back, and Redo rolls it on again" {
  set_time_limit(3m)
  tab = open_page()
  catch_a_square(tab)
  tab.click("Undo")
  wait(250ms)
  expect color_at(tab, 0, -650) == :blue
  wait(2s)
  expect (color_at(tab, 0, -650), color_at(tab, 0, 800), color_at(tab, 0, 650))
    == (:paper, :purple, :blue)
  click_times(tab, "Redo", 1)
  expect color_at(tab, 0, -650) == :blue and tab.is_disabled("Redo")
}

test "Undo in the middle of a roll leaves a bare turtle" {
  tab = open_page()
  drag(tab, tower)
  tab.pointer_up()
  wait(1s)
  tab.click("Undo")
  wait(1s)
  expect (color_at(tab, 0, -650), color_at(tab, 0, 650)) == (:paper, :blue)
  expect tab.is_disabled("Undo")
}

test "a new picture can be undone" {
  set_time_limit(3m)
  tab = open_page()
  catch_a_square(tab)
  tab.click("New picture")
  wait(500ms)
  expect color_at(tab, 0, -650) == :paper
  tab.click("Undo")
  wait(500ms)
  expect color_at(tab, 0, -650) == :blue
}
