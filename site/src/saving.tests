// Compares the page's history with a plain list, whatever comes between the strokes.
import random
import test_tabs { BrowserTab }
import ./helpers { color_at, drag, open_page, settle }

with test_tabs

type Step =
  | paint
  | start
  | undo
  | redo
  | reload
  | start_while_repainting
  | paint_elsewhere
  | start_elsewhere

// Each stroke is a numbered dot, straight below the turtle so that it never turns.
type Dots = List<Int>
const most_dots = 8

fn depth_of(dot: Int) -> Int { 300 + 80 * dot }

// The last of `versions` is the one that shows.
type Model { versions: List<Dots> = [[]], undone: List<Dots> = [] }

fn Model.shown(self) -> Dots { @versions[@versions.size - 1] }

fn Model.go_on_to(edit self, take dots: Dots) {
  @versions.push(dots)
  @undone.clear()
}

// Neither what's been undone nor a picture that was left bare is saved.
fn Model.reopen(edit self) {
  @undone.clear()
  @versions.dedup()
}

fn dots_on(tab: BrowserTab) -> Dots {
  settle(tab)
  List
    .filled_by(most_dots, dot => dot)
    .filter(dot => color_at(tab, 0, depth_of(dot)) is :pink | :purple)
}

fn paint_dot(tab: BrowserTab, dot: Int) {
  drag(tab, [(0, depth_of(dot))])
  tab.pointer_up()
}

fn in_another_tab(act: fn(BrowserTab)) {
  other = open_page()
  _ = dots_on(other)
  act(other)
  other.close()
}

fn expect_nothing_lost(steps: [Step]) {
  tab = open_page()
  var model = Model {}
  for number, step in steps {
    match step {
      :paint => {
        paint_dot(tab, number)
        model.go_on_to(model.shown() + [number])
      }
      :start => {
        tab.click("New picture")
        model.go_on_to([])
      }
      :undo => {
        tab.press("ctrl+z")
        if model.versions.size > 1 and model.versions.pop() is some(dots) {
          model.undone.push(dots)
        }
      }
      :redo => {
        tab.press("ctrl+shift+z")
        if model.undone.pop() is some(dots) { model.versions.push(dots) }
      }
      :reload => {
        tab.reload()
        model.reopen()
      }
      :start_while_repainting => {
        tab.reload()
        tab.click("New picture")
        model.reopen()
        model.go_on_to([])
      }
      :paint_elsewhere => {
        in_another_tab(other => paint_dot(other, number))
        model.go_on_to(model.shown() + [number])
        model.reopen()
      }
      :start_elsewhere => if not model.shown().is_empty() {
        in_another_tab(other => other.click("New picture"))
        model.go_on_to([])
        model.reopen()
      }
    }

    expect dots_on(tab) == model.shown()
  }

  for dots in model.versions.reversed() {
    expect dots_on(tab) == dots
    tab.press("ctrl+z")
  }

  expect tab.is_disabled("Undo")
}

// Each run takes seconds in a browser, so there are fewer than a parameter would give.
test "Undo goes back through all that was painted" {
  set_time_limit(5m)
  var rng = random.new(u64(each(0..8)))
  steps = List.filled_by(most_dots - 2, _ => Step.all[rng.below(Step.all.size)])
  expect_nothing_lost([Step.paint, :paint] + steps)
}

test "Redo goes forward again from a picture that had to be repainted" {
  set_time_limit(5m)
  expect_nothing_lost([:paint, :start, :paint, :reload, :undo, :undo, :redo, :redo, :reload])
}
