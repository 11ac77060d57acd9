// What becomes of Show me's cats, and of the pictures round them.
import test_tabs { BrowserTab }
import ./helpers {
  blot, catch_a_square, caught, click_times, open_page, reload, says, show_one_stroke,
  undone_warning, wait_for_the_cat,
}

with test_tabs

fn show_a_whole_cat(tab: BrowserTab) {
  tab.click("Show me")
  wait_for_the_cat(tab)
  expect caught(tab) == "634"
}

test "eleven cats don't push a picture out of the save" {
  set_time_limit(5m)
  tab = open_page()
  catch_a_square(tab)
  for _ in 0..11 { show_one_stroke(tab) }
  reload(tab)
  click_times(tab, "Undo", 2)
  expect caught(tab) == "676"
  click_times(tab, "Undo", 2)
  expect says(tab) == undone_warning and tab.is_disabled("Undo")
}

test "a cat is saved only while it's on show, and Undo finds it until the next reload" {
  set_time_limit(5m)
  tab = open_page()
  catch_a_square(tab)
  show_a_whole_cat(tab)
  reload(tab)
  expect caught(tab) == "634"

  tab.click("New picture")
  is_reloaded = each(false, true)
  if is_reloaded { reload(tab) }
  click_times(tab, "Undo", 1)
  expect caught(tab) == if is_reloaded { "676" } else { "634" }
}

test "a cat that I've blotted is my picture, and is kept" {
  set_time_limit(5m)
  tab = open_page()
  show_a_whole_cat(tab)
  blot(tab, 175, -610)
  expect caught(tab) == "469"

  tab.click("New picture")
  reload(tab)
  click_times(tab, "Undo", 1)
  expect caught(tab) == "469"
  click_times(tab, "Undo", 1)
  expect caught(tab) == "634"
}
