// Compares the page's history with a slow model made of plain lists, whatever comes between the
// strokes. The model shares no code with the page, so that one slip can't change both.
import random
import test_tabs { BrowserTab }
import ./helpers { open_page, says, settle, show_one_stroke, tap, undone_warning }
import ./ink { look_at }

with test_tabs

// Something that a person does, in this tab or another. Only some of these make a step.
type Move =
  | paint
  | start
  | undo
  | redo
  | reload
  | start_while_repainting
  | paint_elsewhere
  | start_elsewhere
  | undo_elsewhere
  | redo_elsewhere
  | hold
  | mirror
  | show_me

// Each stroke is a numbered dot, straight below the turtle so that it never turns.
type Mark = dot(Int) | wet(Int) | let_go | cat
type Marks = List<Mark>
type Dots { land: List<Int> = [], wet: List<Int> = [] }
const most_dots = 8

// Show me is stopped after its first stroke. That hangs across this dot's place, so a test that
// presses Show me paints only the dots before it.
const cat_dot = 6

fn depth_of(dot: Int) -> Int { 300 + 80 * dot }

// `undone` follows on from `shown`, and the pictures are in the order that they come up under Redo.
type Model {
  earlier: List<Marks> = [],
  shown: Marks = [],
  undone: Marks = [],
  later: List<Marks> = [],
  is_holding: Bool = false,
  is_mirroring: Bool = false,
}

fn Model.dots(self) -> Dots {
  var dots = Dots {}
  for mark in @shown {
    match mark {
      :dot(dot) => dots.land.push(dot)
      :wet(dot) => dots.wet.push(dot)
      :let_go => dots.land.append(replace(edit dots.wet, []))
      :cat => dots.land.push(cat_dot)
    }
  }

  dots.land.sort()
  dots
}

fn Model.has_wet_ink(self) -> Bool { not @dots().wet.is_empty() }

fn Model.can_undo(self) -> Bool { not @shown.is_empty() or not @earlier.is_empty() }
fn Model.can_redo(self) -> Bool { not @undone.is_empty() or not @later.is_empty() }

fn Model.turn_redo_off(edit self) {
  @earlier += @later.filter(dots => not dots.is_empty())
  @later.clear()
  @undone.clear()
}

fn Model.paint(edit self, dot: Int) {
  @turn_redo_off()
  @shown.push(if @is_holding { :wet(dot) } else { :dot(dot) })
}

fn Model.hold(edit self) {
  if @has_wet_ink() {
    @turn_redo_off()
    @shown.push(:let_go)
  }

  @is_holding = not @is_holding
}

fn Model.start(edit self) {
  @turn_redo_off()
  @earlier.push(replace(edit @shown, []))
  @is_holding = false
}

fn Model.undo(edit self) {
  if @shown.pop() is some(mark) {
    @undone.insert(0, mark)
  } else if @earlier.pop() is some(dots) {
    @later.insert(0, replace(edit @undone, []))
    @shown = dots
    @is_holding = false
  }

  if @has_wet_ink() { @is_holding = true }
}

fn Model.redo(edit self) {
  if not @undone.is_empty() {
    if @undone[0] is :let_go { @is_holding = false }
    @shown.push(@undone.remove(0))
  } else if not @later.is_empty() {
    @earlier.push(replace(edit @shown, []))
    @undone = @later.remove(0)
    @is_holding = false
  }

  if @has_wet_ink() { @is_holding = true }
}

// A picture that was left bare, or with only Show me's steps, isn't saved.
fn Model.reopen(edit self) {
  @earlier.retain(marks => marks.any(mark => mark != :cat))
  @later.retain(marks => marks.any(mark => mark != :cat))
  @is_holding = @has_wet_ink()
}

fn Model.reload(edit self) {
  @reopen()
  @is_mirroring = false
}

// This looks just beside Mirror's line.
fn dots_on(tab: BrowserTab) -> Dots {
  settle(tab)
  var dots = Dots {}
  for dot in 0..most_dots {
    match look_at(tab, -14, depth_of(dot)) {
      :land => dots.land.push(dot)
      :wet => dots.wet.push(dot)
      :bare => {}
    }
  }

  dots
}

fn in_another_tab(act: fn(BrowserTab)) {
  other = open_page()
  _ = dots_on(other)
  act(other)
  other.close()
}

fn expect_nothing_lost(moves: [Move]) {
  tab = open_page()
  var model = Model {}
  for number, move in moves {
    dot = moves[..number].count(done => done is :paint | :paint_elsewhere)
    if move is :undo_elsewhere | :redo_elsewhere {
      // A tab that's just been opened has no bare pictures to step through.
      tab.reload()
      model.reload()
    }

    match move {
      :paint => {
        tap(tab, 0, depth_of(dot))
        model.paint(dot)
      }
      :start => {
        tab.click("New picture")
        model.start()
      }
      :undo => {
        tab.press("ctrl+z")
        model.undo()
      }
      :redo => {
        tab.press("ctrl+shift+z")
        model.redo()
      }
      :reload => {
        tab.reload()
        model.reload()
      }
      :start_while_repainting => {
        tab.reload()
        tab.click("New picture")
        model.reload()
        model.start()
      }
      :paint_elsewhere => {
        in_another_tab(other => tap(other, 0, depth_of(dot)))
        model.reopen()
        model.paint(dot)
      }
      :start_elsewhere => if not model.shown.is_empty() {
        in_another_tab(other => other.click("New picture"))
        model.start()
        model.reopen()
      }
      :undo_elsewhere => {
        in_another_tab(other => other.press("ctrl+z"))
        model.undo()
        model.reopen()
      }
      :redo_elsewhere => {
        in_another_tab(other => other.press("ctrl+shift+z"))
        model.redo()
        model.reopen()
      }
      :hold => {
        tab.press("h")
        model.hold()
      }
      :mirror => {
        tab.press("m")
        model.is_mirroring = not model.is_mirroring
      }
      :show_me => {
        show_one_stroke(tab)
        tab.click("Bold")
        model.start()
        model.shown.push(:cat)
      }
    }

    expect_to_show(tab, model)
  }

  while model.can_redo() {
    tab.click("Redo")
    model.redo()
    expect_to_show(tab, model)
  }

  while model.can_undo() {
    tab.click("Undo")
    model.undo()
    expect_to_show(tab, model)
  }
}

// The warning is read before anything has settled, since a dab could come as soon as that.
fn expect_to_show(tab: BrowserTab, model: Model) {
  is_all_undone = model.shown.is_empty() and not model.undone.is_empty()
  expect (says(tab) == undone_warning) == is_all_undone
  expect dots_on(tab) == model.dots() and tab.is_visible("Let go") == model.is_holding
  expect tab.attribute("Mirror", "aria-pressed") == "{model.is_mirroring}"
  expect (tab.is_disabled("Print"), tab.is_disabled("Blot"))
    == (model.has_wet_ink(), model.has_wet_ink())
  expect (tab.is_enabled("Undo"), tab.is_enabled("Redo")) == (model.can_undo(), model.can_redo())
}

fn drawn_from(kinds: [Move], seed: Int, count: Int) -> List<Move> {
  var rng = random.new(u64(seed))
  List.filled_by(count, _ => kinds[rng.below(kinds.size)])
}

fn drawn_moves(seed: Int, count: Int) -> List<Move> {
  drawn_from(Move.all.filter(move => move is not :hold | :mirror | :show_me), seed, count)
}

// Each run takes seconds in a browser, so there are fewer than a parameter would give.
test "Undo goes back through all that was painted" {
  set_time_limit(5m)
  expect_nothing_lost([Move.paint, :paint] + drawn_moves(each(0..8), most_dots - 2))
}

test "whatever is done at an earlier picture, the later ones are kept in their order" {
  set_time_limit(5m)
  three_pictures: List<Move> = [:paint, :start, :paint, :start, :paint]
  expect_nothing_lost(three_pictures + List.filled(4, Move.undo) + drawn_moves(each(8..14), 4))
}

test "Redo goes forward again from a picture that had to be repainted" {
  set_time_limit(5m)
  expect_nothing_lost([:paint, :start, :paint, :reload, :undo, :undo, :redo, :redo, :reload])
}

test "wet ink and Hold follow Undo, Redo, reloads and other tabs" {
  set_time_limit(5m)
  kinds = Move.all.filter(move => move is not :mirror | :show_me) + [Move.hold, :hold, :undo, :undo]
  expect_nothing_lost([Move.hold, :paint, :hold, :hold, :paint] + drawn_from(kinds, each(0..5), 6))
}

test "a wet stroke and a Let go each keep the later pictures, and a bare Let go keeps Redo" {
  set_time_limit(5m)
  looking_back: List<Move> = [
    :hold, :paint, :start, :paint, :hold, :undo, :hold, :redo, :undo, :undo,
  ]
  expect_nothing_lost(looking_back + [each(Move.paint, Move.hold)])
}

test "switching Mirror is no step, and only a reload turns it off" {
  set_time_limit(5m)
  kinds = Move.all.filter(move => move != :show_me) + [Move.mirror, :mirror, :undo]
  expect_nothing_lost([Move.mirror, :paint, :paint, :undo] + drawn_from(kinds, each(0..3), 6))
}

test "whatever comes between them, a cat outlasts a reload only if it's on show or is mine" {
  set_time_limit(5m)
  kinds = Move.all[..] + [Move.show_me, :show_me, :undo, :reload]
  expect_nothing_lost([Move.paint, :show_me] + drawn_from(kinds, each(0..4), 5) + [Move.reload])
}

test "a cat is mine while it has a step of mine, made or undone, and no longer" {
  set_time_limit(5m)
  ending =
    each<List<Move>>([:undo, :undo], [:start], [:redo, :start, :reload, :undo, :undo, :start])
  expect_nothing_lost([Move.paint, :show_me, :reload, :paint, :undo] + ending + [Move.reload])
}
