// Hold still, wet ink and Let go.
import test_tabs { BrowserTab, wait }
import ./helpers {
  anchor, catch_a_square, caught, click_times, drag, hold_and_paint_a_face, is_holding, keep_down,
  open_page, paint, reload, says, settle, square, undone_warning, wait_for_the_cats_head, water,
}
import ./ink { Look, color_at, look_at }

with test_tabs

// The head, each eye and the mouth.
fn face(tab: BrowserTab) -> List<Look> {
  [(0, -900), (-130, -780), (130, -780), (0, -450)].map(((x, y)) => look_at(tab, x, y))
}

fn expect_face_to_hang_down(tab: BrowserTab) {
  expect face(tab) == [:bare, :bare, :bare, :bare] and not is_holding(tab)
  expect [(0, 900), (-300, 600), (300, 600), (0, 450)].all(
    ((x, y)) => color_at(tab, x, y) == :purple
  )
}

test "a face that's painted upright stays wet, rolls once, and comes up full" {
  set_time_limit(5m)
  tab = open_page()
  hold_and_paint_a_face(tab)
  expect face(tab) == [:wet, :wet, :wet, :wet] and water(tab) == ["0", "100,000"]
  expect tab.is_disabled("Print") and tab.is_disabled("Blot")
  expect says(tab).starts_with("Wet ink rolls nothing.")

  click_times(tab, "Let go", 1)
  expect_face_to_hang_down(tab)
  paint(tab, anchor, width: "Huge")
  expect face(tab) == [:land, :land, :land, :land] and water(tab) == ["2,560", "97,440"]

  // Each eye's outline is pink all round its middle.
  for left in [-204, 60] {
    for along in 0..144 by 12 {
      for (x, y) in [(along, 0), (144, along), (144 - along, 144), (0, 144 - along)] {
        expect (x, y, color_at(tab, left + x, y - 780)) == (x, y, :pink)
      }
    }
  }
}

test "Undo leaves a Let go's strokes wet, and they outlast a reload" {
  set_time_limit(5m)
  tab = open_page()
  hold_and_paint_a_face(tab)
  click_times(tab, "Let go", 1)
  tab.click("Undo")
  expect says(tab) == "The turtle is rolling…"
  settle(tab)
  expect face(tab) == [:wet, :wet, :wet, :wet] and is_holding(tab)
  click_times(tab, "Undo", 1)
  expect face(tab) == [:wet, :wet, :wet, :bare]
  reload(tab)
  expect face(tab) == [:wet, :wet, :wet, :bare] and is_holding(tab)

  click_times(tab, "Redo", 2)
  expect_face_to_hang_down(tab)
  paint(tab, anchor, width: "Huge")
  expect caught(tab) == "2,560"
}

test "a square and its keel leave the turtle upright and dry, in either order" {
  set_time_limit(3m)
  tab = open_page()
  tab.press("h")
  is_square_first = each(true, false)
  if is_square_first { paint(tab, square, width: "Fine") }
  paint(tab, [(0, 300), (0, 920)], width: "Huge")
  if not is_square_first { paint(tab, square, width: "Fine") }
  tab.press("h")
  settle(tab)
  expect [-800, -650, -500, 900].map(y => color_at(tab, 0, y)) == [:pink, :paper, :pink, :purple]
  expect water(tab) == ["0", "100,000"]
}

test "wet ink squeezes out no water until it's let go, even from an earlier picture" {
  set_time_limit(5m)
  tab = open_page()
  catch_a_square(tab)
  tab.click("Hold still")
  paint(tab, [(-60, -650), (61, -650)], width: "Bold")
  expect caught(tab) == "676"
  tab.click("New picture")
  expect not is_holding(tab)

  reload(tab)
  click_times(tab, "Undo", 1)
  expect caught(tab) == "676" and is_holding(tab) and tab.is_disabled("Print")
  click_times(tab, "Let go", 1)
  expect caught(tab) == "572"
}

test "Hold stays on when Undo takes the last wet ink, and letting go of none is no step" {
  set_time_limit(3m)
  tab = open_page()
  tab.click("Hold still")
  paint(tab, square, width: "Fine")
  click_times(tab, "Undo", 1)
  expect is_holding(tab) and look_at(tab, 0, -800) == :bare
  expect says(tab) == undone_warning

  tab.click("Let go")
  expect says(tab) != "The turtle is rolling…" and not is_holding(tab) and tab.is_disabled("Undo")
  click_times(tab, "Redo", 1)
  expect is_holding(tab) and look_at(tab, 0, -800) == :wet
}

test "the weight on the ring stays on show, and counts all the wet ink" {
  set_time_limit(3m)
  tab = open_page()
  tab.click("Hold still")
  paint(tab, [(-600, 0)], width: "Bold")
  drag(tab, [(0, -800)])
  wait(250ms)
  expect color_at(tab, -595, -785) == :purple
  tab.pointer_up()
  wait(250ms)
  expect color_at(tab, -595, -785) == :purple
  click_times(tab, "Undo", 1)
  expect color_at(tab, -595, -785) == :paper
}

test "Hold does nothing while the brush is down, and a key that's kept down presses it once" {
  set_time_limit(3m)
  tab = open_page()
  drag(tab, [(0, 600)])
  tab.press("h")
  tab.pointer_up()
  expect not is_holding(tab) and says(tab) == "The turtle is rolling…"

  keep_down(tab, ["h"], 1)
  drag(tab, [(0, -600)])
  tab.press("h")
  tab.pointer_up()
  settle(tab)
  expect is_holding(tab) and look_at(tab, 0, -600) == :wet
}

test "two tabs add to the same wet ink, and either can let it go" {
  set_time_limit(3m)
  (first, second) = (open_page(), open_page())
  first.click("Hold still")
  paint(first, [(-300, -600)], width: "Bold")
  settle(second)
  paint(second, [(300, -600)], width: "Bold")
  settle(first)
  expect [-300, 300].map(x => look_at(first, x, -600)) == [:wet, :wet]
  click_times(second, "Let go", 1)
  settle(first)
  expect color_at(first, 300, 600) == :purple and not is_holding(first)
}

test "Show me turns Hold off, and its first stroke rolls" {
  set_time_limit(3m)
  tab = open_page()
  tab.click("Hold still")
  paint(tab, [(0, -600)], width: "Bold")
  tab.click("Show me")
  wait_for_the_cats_head()
  expect not is_holding(tab) and color_at(tab, 0, 770) == :purple
}
