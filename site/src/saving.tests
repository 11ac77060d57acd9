// Compares the page's history with a plain list, whatever comes between the strokes.
import random
import test_tabs { BrowserTab }
import ./helpers { color_at, drag, open_page, settle }

with test_tabs

type Step =
  | paint
  | start
  | undo
  | redo
  | reload
  | start_while_repainting
  | paint_elsewhere
  | start_elsewhere
  | undo_elsewhere
  | redo_elsewhere

// Each stroke is a numbered dot, straight below the turtle so that it never turns.
type Dots = List<Int>
const most_dots = 8

fn depth_of(dot: Int) -> Int { 300 + 80 * dot }

// `undone` follows on from `shown`, and the pictures are in the order that they come up under Redo.
type Model { earlier: List<Dots> = [], shown: Dots = [], undone: Dots = [], later: List<Dots> = [] }

fn Model.can_undo(self) -> Bool { not @shown.is_empty() or not @earlier.is_empty() }
fn Model.can_redo(self) -> Bool { not @undone.is_empty() or not @later.is_empty() }

fn Model.turn_redo_off(edit self) {
  @earlier += @later.filter(dots => not dots.is_empty())
  @later.clear()
  @undone.clear()
}

fn Model.paint(edit self, dot: Int) {
  @turn_redo_off()
  @shown.push(dot)
}

fn Model.start(edit self) {
  @turn_redo_off()
  @earlier.push(replace(edit @shown, []))
}

fn Model.undo(edit self) {
  if @shown.pop() is some(dot) {
    @undone.insert(0, dot)
  } else if @earlier.pop() is some(dots) {
    @later.insert(0, replace(edit @undone, []))
    @shown = dots
  }
}

fn Model.redo(edit self) {
  if not @undone.is_empty() {
    @shown.push(@undone.remove(0))
  } else if not @later.is_empty() {
    @earlier.push(replace(edit @shown, []))
    @undone = @later.remove(0)
  }
}

// A picture that was left bare isn't saved.
fn Model.reopen(edit self) {
  @earlier.retain(dots => not dots.is_empty())
  @later.retain(dots => not dots.is_empty())
}

fn dots_on(tab: BrowserTab) -> Dots {
  settle(tab)
  List
    .filled_by(most_dots, dot => dot)
    .filter(dot => color_at(tab, 0, depth_of(dot)) is :pink | :purple)
}

fn paint_dot(tab: BrowserTab, dot: Int) {
  drag(tab, [(0, depth_of(dot))])
  tab.pointer_up()
}

fn in_another_tab(act: fn(BrowserTab)) {
  other = open_page()
  _ = dots_on(other)
  act(other)
  other.close()
}

fn expect_nothing_lost(steps: [Step]) {
  tab = open_page()
  var model = Model {}
  for number, step in steps {
    dot = steps[..number].count(done => done is :paint | :paint_elsewhere)
    if step is :undo_elsewhere | :redo_elsewhere {
      // A tab that's just been opened has no bare pictures to step through.
      tab.reload()
      model.reopen()
    }

    match step {
      :paint => {
        paint_dot(tab, dot)
        model.paint(dot)
      }
      :start => {
        tab.click("New picture")
        model.start()
      }
      :undo => {
        tab.press("ctrl+z")
        model.undo()
      }
      :redo => {
        tab.press("ctrl+shift+z")
        model.redo()
      }
      :reload => {
        tab.reload()
        model.reopen()
      }
      :start_while_repainting => {
        tab.reload()
        tab.click("New picture")
        model.reopen()
        model.start()
      }
      :paint_elsewhere => {
        in_another_tab(other => paint_dot(other, dot))
        model.paint(dot)
        model.reopen()
      }
      :start_elsewhere => if not model.shown.is_empty() {
        in_another_tab(other => other.click("New picture"))
        model.start()
        model.reopen()
      }
      :undo_elsewhere => {
        in_another_tab(other => other.press("ctrl+z"))
        model.undo()
        model.reopen()
      }
      :redo_elsewhere => {
        in_another_tab(other => other.press("ctrl+shift+z"))
        model.redo()
        model.reopen()
      }
    }

    expect_to_show(tab, model)
  }

  while model.can_redo() {
    tab.click("Redo")
    model.redo()
    expect_to_show(tab, model)
  }

  while model.can_undo() {
    tab.click("Undo")
    model.undo()
    expect_to_show(tab, model)
  }
}

fn expect_to_show(tab: BrowserTab, model: Model) {
  expect dots_on(tab) == model.shown
  expect (tab.is_enabled("Undo"), tab.is_enabled("Redo")) == (model.can_undo(), model.can_redo())
}

fn drawn_steps(seed: Int, count: Int) -> List<Step> {
  var rng = random.new(u64(seed))
  List.filled_by(count, _ => Step.all[rng.below(Step.all.size)])
}

// Each run takes seconds in a browser, so there are fewer than a parameter would give.
test "Undo goes back through all that was painted" {
  set_time_limit(5m)
  expect_nothing_lost([Step.paint, :paint] + drawn_steps(each(0..8), most_dots - 2))
}

test "whatever is done at an earlier picture, the later ones are kept in their order" {
  set_time_limit(5m)
  three_pictures: List<Step> = [:paint, :start, :paint, :start, :paint]
  expect_nothing_lost(three_pictures + List.filled(4, Step.undo) + drawn_steps(each(8..14), 4))
}

test "Redo goes forward again from a picture that had to be repainted" {
  set_time_limit(5m)
  expect_nothing_lost([:paint, :start, :paint, :reload, :undo, :undo, :redo, :redo, :reload])
}
