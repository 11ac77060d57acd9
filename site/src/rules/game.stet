// The pictures, in the order that Redo goes through them, and the place among them that's on show.
import ./draft { Draft, is_made_of, is_playable }
import ./recipe { Bookmark, Recipe, Redo }
import ./sheet { Mode, Sheet }
import ./step { Step }

part proofs/game

// The first `made` steps of `shown` are on the sheet, and the rest have been undone.
pub type Game {
  earlier: List<Draft>,
  shown: Draft,
  made: Size,
  later: List<Draft>,
  pub readonly is_holding: Bool,
}
  claim @made <= @shown.recipe.steps.size
  // Hold is on whenever there's wet ink, and never in a match.
  claim if @shown.recipe.is_wet_after(@made) { @is_holding }
  claim if @is_holding { @shown.recipe.mode == :solo }

spec fn Game.drafts(self) -> [Draft] { @earlier + [@shown] + @later }
spec fn Game.steps_made(self) -> [Step] { @shown.recipe.steps[..@made] }

// `others` can be a save behind `bookmark`, while another tab is between writing the two.
pub fn Game.new(others: [Recipe], bookmark: Bookmark) -> Game {
  spec ahead = bookmark.redo else Redo {}
  claim result.shown.recipe.mode == bookmark.mode
  claim if is_playable(bookmark.mode, bookmark.steps + ahead.steps) {
    identical(result.shown.recipe.steps, bookmark.steps + ahead.steps)
      and result.made == bookmark.steps.size
  }

  claim result.is_holding == result.has_wet_ink()
  claim result.later.size == min(ahead.later_pictures, others.size)
  claim result.earlier.size + result.later.size == others.size
  claim every at, opened in result.earlier + result.later {
    if is_playable(others[at].mode, others[at].steps) { identical(opened.recipe, others[at]) }
  }

  redo = bookmark.redo else Redo {}
  shown = Draft(Recipe { mode: bookmark.mode, steps: bookmark.steps + redo.steps })
  first_later = max(others.size - redo.later_pictures, 0)
  made = min(bookmark.steps.size, shown.recipe.steps.size)
  Game {
    earlier: others[..first_later].map(saved => Draft(saved)),
    is_holding: shown.recipe.is_wet_after(made),
    made,
    shown,
    later: others[first_later..].map(saved => Draft(saved)),
  }
}

// What `Game.new` needs to come back to this place: the other pictures, and the one on show.
pub fn Game.to_save(self) -> (List<Recipe>, Bookmark) {
  claim @saves_the_shown_picture(result.1)
  claim @saves_all_that_fit(result.0, result.1)
  claim @gives_cats_no_room(result.0)

  others = recipe.worth_keeping(recipes(@earlier) + recipes(@later))
  later_pictures = min(@later.count(draft => draft.recipe.can_be_kept()), others.size)
  bookmark = @bookmark(later_pictures)
  proof the_right_pictures_are_saved(self, others, bookmark)
  (others, bookmark)
}

fn Game.bookmark(self, later_pictures: Size) -> Bookmark {
  Recipe { mode, steps } = @shown.recipe
  redo = if @made < steps.size or later_pictures > 0 {
    Redo { steps: steps[@made..], later_pictures }
  } else {
    none
  }

  Bookmark { mode, steps: steps[..@made], redo }
}

fn recipes(drafts: [Draft]) -> List<Recipe> { drafts.map(draft => draft.recipe) }

// The bookmark has the steps that are made, and those that are undone.
spec fn Game.saves_the_shown_picture(self, bookmark: Bookmark) -> Bool {
  ahead = bookmark.redo else Redo {}
  bookmark.mode == @shown.recipe.mode
    and identical(bookmark.steps[..], @steps_made())
    and identical(bookmark.steps + ahead.steps, @shown.recipe.steps)
}

// Within the limit, every picture is saved, on its own side of the one on show. Beyond it, the last
// ones are.
spec fn Game.saves_all_that_fit(self, saved: [Recipe], bookmark: Bookmark) -> Bool {
  later = keepable(@later)
  all = keepable(@earlier) + later
  ahead = bookmark.redo else Redo {}
  recipe.is_all_that_fits(saved, all)
    and ahead.later_pictures == min(later.size, saved.size)
    and if recipe.is_room_for(all) { identical(saved, all) and ahead.later_pictures == later.size }
}

spec fn keepable(drafts: [Draft]) -> [Recipe] {
  recipes(drafts).filter(picture => picture.can_be_kept())
}

// Show me's cats take no room, so however many there are, they push no one's own picture out.
spec fn Game.gives_cats_no_room(self, saved: [Recipe]) -> Bool {
  others = recipes(@earlier) + recipes(@later)
  own = others.filter(picture => picture.is_own() and picture.dab_count() > 0)
  (every picture in saved { picture.is_own() })
    and if recipe.is_room_for(own) { identical(saved, own[..]) }
}

// During a repaint, this is as far as it has got.
pub fn Game.sheet(self) -> read Sheet {
  claim @is_repainting() or is_made_of(result, @shown.recipe, @made)

  @shown.sheets[min(@made, @shown.sheets.size - 1)]
}

pub fn Game.can_undo(self) -> Bool { @made > 0 or not @earlier.is_empty() }
pub fn Game.can_redo(self) -> Bool { @made < @shown.recipe.steps.size or not @later.is_empty() }
pub fn Game.is_all_undone(self) -> Bool { @made == 0 and not @shown.recipe.steps.is_empty() }
pub fn Game.is_repainting(self) -> Bool { @shown.sheets.size <= @made }

// This is about the whole picture, even in the middle of a repaint.
pub fn Game.has_wet_ink(self) -> Bool {
  claim @is_repainting() or result == not @shown.sheets[@made].wet.is_empty()

  @shown.recipe.is_wet_after(@made)
}

// Only a Let go, which is a step, can turn Hold off while there's wet ink.
pub fn Game.set_hold(edit self, is_on: Bool) {
  claim @is_holding == (@shown.recipe.mode == :solo and (is_on or @has_wet_ink()))
  claim identical(@drafts(), old @drafts()) and @earlier.size == old @earlier.size
  claim @made == old @made

  if @shown.recipe.mode == :solo and not @has_wet_ink() { @is_holding = is_on }
}

table holds_after(step: Step, was_holding: Bool) -> Bool {
  :wet(_) | _ => true
  :let_go | _ => false
  _       | _ => was_holding
}

// Returns false if the step is refused.
pub fn Game.make(edit self, step: Step) -> Bool {
  require not @is_repainting()
  claim if (old @shown.sheets[@made]).after_step(step) returns next {
    identical(next, if result { some(@shown.sheets[@made]) } else { none })
  }

  claim if result {
    identical(@steps_made(), old @steps_made() + [step])
      and identical(@shown.sheets[..@made], old @shown.sheets[..@made + 1])
      and identical(@earlier[..], old @other_pictures())
      and not @can_redo()
      and @is_holding == (step is :wet(_) or (old @is_holding and step is not :let_go))
  } else {
    identical(self, old self)
  }

  if not @shown.make_after(@made, step) { return false }
  @made += 1
  @is_holding = holds_after(step, @is_holding)
  @put_later_pictures_behind()
  true
}

pub fn Game.start_over(edit self, mode: Mode) {
  claim identical(@earlier[..@earlier.size - 1], old @other_pictures())
  claim @earlier.last() is some(left)
    and left.recipe.mode == old @shown.recipe.mode
    and identical(left.recipe.steps[..], old @steps_made())
    and every count, sheet in left.sheets { identical(sheet, (old @shown.sheets)[count]) }

  claim @shown.recipe.mode == mode and @made == 0 and not @can_redo() and not @is_holding

  @shown.cut_to(@made)
  @put_later_pictures_behind()
  @earlier.push(replace(edit @shown, Draft(Recipe { mode })))
  @made = 0
  @is_holding = false
}

// All that aren't on show, in their order, but for any later one that has no steps.
spec fn Game.other_pictures(self) -> [Draft] {
  @earlier + @later.filter(draft => not draft.recipe.steps.is_empty())
}

fn Game.put_later_pictures_behind(edit self) {
  @later.retain(draft => not draft.recipe.steps.is_empty())
  @earlier.append(replace(edit @later, []))
}

// Redo makes one step, or else goes from a picture's last step to the next one's bare sheet.
spec fn is_a_step_on(from: Game, to: Game) -> Bool {
  if from.made < from.shown.recipe.steps.size {
    to.earlier.size == from.earlier.size and to.made == from.made + 1
  } else {
    to.earlier.size == from.earlier.size + 1 and to.made == 0
  }
}

// No picture has changed, though the one on show may have had more of its sheets worked out.
spec fn keeps_every_picture(before: Game, after: Game) -> Bool {
  identical(after.drafts(), before.drafts())
    or (identical(after.earlier, before.earlier)
      and identical(after.later, before.later)
      and identical(after.shown.recipe, before.shown.recipe)
      and identical(after.shown.sheets[..after.shown.sheets.size - 1], before.shown.sheets[..]))
}

pub fn Game.undo(edit self) {
  claim identical(@drafts(), old @drafts())
  claim if old @can_undo() { is_a_step_on(self, old self) } else { identical(self, old self) }

  // Hold stays on within a picture, even once the last of its wet ink has gone.
  claim if old @can_undo() {
    @is_holding == (@has_wet_ink() or (old @is_holding and old @made > 0))
  }

  if @made > 0 {
    @made -= 1
    if @shown.recipe.is_wet_after(@made) { @is_holding = true }
  } else if @earlier.pop() is some(previous) {
    @later.insert(0, replace(edit @shown, previous))
    @made = @shown.recipe.steps.size
    @is_holding = @shown.recipe.is_wet_after(@made)
  }
}

pub fn Game.redo(edit self) {
  claim keeps_every_picture(old self, self)
  claim if old @can_redo() { is_a_step_on(old self, self) } else { identical(self, old self) }
  claim old @is_repainting() or not @is_repainting()

  // Redoing a Let go turns Hold off, and so does going on to the next picture.
  claim if old @can_redo() {
    @is_holding
      == (@has_wet_ink()
        or (old @is_holding and @made > 0 and @shown.recipe.steps[@made - 1] is not :let_go))
  }

  if @made < @shown.recipe.steps.size {
    @is_holding = holds_after(@shown.recipe.steps[@made], @is_holding)
    @made += 1
    if @is_repainting() { @shown.repaint_a_step() }
  } else if not @later.is_empty() {
    @earlier.push(replace(edit @shown, @later.remove(0)))
    @made = 0
    @is_holding = false
  }
}

pub fn Game.repaint_a_step(edit self) {
  require @is_repainting()
  claim keeps_every_picture(old self, self) and @made == old @made
  claim @is_holding == old @is_holding
  claim @shown.sheets.size == old @shown.sheets.size + 1

  @shown.repaint_a_step()
}
