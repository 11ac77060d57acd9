// A picture's strokes, and the sheet after each of them. A sheet has the turtle's angle, all the
// land and the place of every drop, so bringing one back restores them all.
import ./recipe { Recipe }
import ./sheet { Mode, Sheet, strokes_each }
import ./stroke { Stroke }

// `sheets` starts with the bare one. A roll is slow, so a saved picture gets the rest as needed.
pub type Draft { pub readonly recipe: Recipe, pub readonly sheets: List<Sheet> }
  claim 1 <= @sheets.size <= @recipe.strokes.size + 1
  claim is_playable(@recipe.mode, @recipe.strokes)
  claim every count, sheet in @sheets { is_made_of(sheet, @recipe, count) }

pub spec fn is_playable(mode: Mode, strokes: [Stroke]) -> Bool {
  mode == :solo or strokes.size <= 2 * strokes_each
}

// The sheet has the first `count` of the recipe's strokes, and no others.
pub spec fn is_made_of(sheet: Sheet, recipe: Recipe, count: Int) -> Bool {
  sheet.mode == recipe.mode
    and sheet.strokes.size == count <= recipe.strokes.size
    and every at in 0..count { sheet.strokes[at] == Frozen.of(recipe.strokes[at]) }
}

// Only a damaged save has strokes after the end of a match, and those are dropped.
pub fn Draft.new(take saved: Recipe) -> Draft {
  if saved.mode == :duel { saved.strokes.truncate(2 * strokes_each) }
  Draft { sheets: [Sheet(saved.mode)], recipe: saved }
}

pub fn Draft.repaint_a_stroke(edit self) {
  require @sheets.size <= @recipe.strokes.size
  claim identical(@recipe, old @recipe) and identical(@sheets[..@sheets.size - 1], old @sheets[..])

  last = @sheets.size - 1
  next = @sheets[last].repainted_with(:stroke(@recipe.strokes[last])) else panic("the match is over")
  @sheets.push(next)
}

pub fn Draft.cut_to(edit self, stroke_count: Size) {
  @recipe.strokes.truncate(stroke_count)
  @sheets.truncate(stroke_count + 1)
}

// Puts `painted` in the place of all but the first strokes. Returns false if it's refused.
pub fn Draft.paint_after(edit self, stroke_count: Size, painted: Stroke) -> Bool {
  require stroke_count < @sheets.size
  claim if result {
    identical(@sheets[..@sheets.size - 1], (old @sheets)[..stroke_count + 1])
      and identical(@recipe.strokes[..], (old @recipe.strokes)[..stroke_count] + [painted])
      and @recipe.mode == old @recipe.mode
  } else {
    identical(self, old self)
  }

  next = @sheets[stroke_count].after(painted) else return false
  @cut_to(stroke_count)
  @recipe.strokes.push(painted)
  @sheets.push(next)
  true
}
