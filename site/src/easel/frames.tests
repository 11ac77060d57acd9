import test_tabs { wait }
import ../helpers { drag, open_page, paint }
import ../ink { color_at }

with test_tabs

test "the brush's ink shows under the pointer when the turtle lies on its side" {
  set_time_limit(3m)
  tab = open_page()
  paint(tab, [(800, 0)])
  drag(tab, [(-500, -500), (-700, -500)])
  wait(250ms)
  expect color_at(tab, -550, -500) == :pink
}

test "a weight on the ring shows which side will go under" {
  tab = open_page()
  drag(tab, [(-180, -240), (-480, -640)])
  wait(500ms)
  expect (color_at(tab, -595, -785), color_at(tab, 595, -785)) == (:purple, :paper)
}
