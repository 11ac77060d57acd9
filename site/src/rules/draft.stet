// A picture's steps, and the sheet after each of them. A sheet has the turtle's angle, all the
// land and the place of every drop, so bringing one back restores them all.
import ./duel { strokes_each }
import ./recipe { Recipe }
import ./sheet { Mode, Sheet }
import ./step { Step }

// `sheets` starts with the bare one. A roll is slow, so a saved picture gets the rest as needed.
pub type Draft { pub readonly recipe: Recipe, pub readonly sheets: List<Sheet> }
  claim 1 <= @sheets.size <= @recipe.steps.size + 1
  claim is_playable(@recipe.mode, @recipe.steps)
  claim every count, sheet in @sheets { is_made_of(sheet, @recipe, count) }

pub spec fn is_playable(mode: Mode, steps: [Step]) -> Bool {
  mode == :solo or (steps.size <= 2 * strokes_each and every step in steps { step is :stroke(_) })
}

// The sheet has the first `count` of the recipe's steps, and no others.
pub spec fn is_made_of(sheet: Sheet, recipe: Recipe, count: Int) -> Bool {
  sheet.mode == recipe.mode
    and sheet.steps.size == count <= recipe.steps.size
    and every at in 0..count { sheet.steps[at] == Frozen.of(recipe.steps[at]) }
}

// Only a damaged save has anything in a match but its eight strokes, and the rest is dropped.
pub fn Draft.new(take saved: Recipe) -> Draft {
  if saved.mode == :duel {
    saved.steps.retain(step => step is :stroke(_))
    saved.steps.truncate(2 * strokes_each)
  }

  Draft { sheets: [Sheet(saved.mode)], recipe: saved }
}

pub fn Draft.repaint_a_step(edit self) {
  require @sheets.size <= @recipe.steps.size
  claim identical(@recipe, old @recipe) and identical(@sheets[..@sheets.size - 1], old @sheets[..])

  last = @sheets.size - 1
  next = @sheets[last].repainted_with(@recipe.steps[last]) else panic("the match is over")
  @sheets.push(next)
}

pub fn Draft.cut_to(edit self, step_count: Size) {
  @recipe.steps.truncate(step_count)
  @sheets.truncate(step_count + 1)
}

// Puts `step` in the place of all but the first steps. Returns false if it's refused.
pub fn Draft.make_after(edit self, step_count: Size, step: Step) -> Bool {
  require step_count < @sheets.size
  claim if result {
    identical(@sheets[..@sheets.size - 1], (old @sheets)[..step_count + 1])
      and identical(@recipe.steps[..], (old @recipe.steps)[..step_count] + [step])
      and @recipe.mode == old @recipe.mode
  } else {
    identical(self, old self)
  }

  next = @sheets[step_count].after_step(step) else return false
  @cut_to(step_count)
  @recipe.steps.push(step)
  @sheets.push(next)
  true
}
