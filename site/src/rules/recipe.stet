// What's saved of a picture. The same strokes always give the same rolls, so they're all it takes.
import json { Json }
import ./grid { reach }
import ./sheet { Mode, Sheet }
import ./stroke { Stroke }

pub data Recipe { mode: Mode = :solo, strokes: List<Stroke> = [] }
  where strokes.all(painted => is_in_reach(painted))

pub Recipe is Json

pub fn Recipe.for_sheet(sheet: Sheet) -> Recipe {
  Recipe {
    mode: sheet.mode,
    strokes: sheet.strokes.map(painted => Stroke { width: painted.width, dabs: painted.dabs }),
  }
}

fn is_in_reach(painted: Stroke) -> Bool {
  painted.dabs.all(dab => -reach <= dab.x <= reach and -reach <= dab.y <= reach)
}
