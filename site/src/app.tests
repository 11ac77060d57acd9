import test_tabs
import ./helpers { color_at, open_page }

with test_tabs

test "the turtle floats half sunk in a sea that runs to both edges" {
  tab = open_page()
  for x in [-1400, -700, 800, 1400] {
    expect (color_at(tab, x, -30), color_at(tab, x, 30)) == (:paper, :blue)
  }
}
