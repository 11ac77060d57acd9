// What's saved of a picture. The same strokes always give the same rolls, so they're all it takes.
import json { Json }
import ./grid { reach }
import ./sheet { Mode, Sheet }
import ./stroke { Stroke }

// A browser gives a page about 5 MB, and these leave over half of it for the current picture.
const max_earlier_pictures = 10
const max_earlier_dabs = 100_000

pub data Recipe { mode: Mode = :solo, strokes: List<Stroke> = [] }
  where strokes.all(painted => is_in_reach(painted))

pub Recipe is Json

pub fn Recipe.for_sheet(sheet: Sheet, unpainted: [Stroke]) -> Recipe {
  made = sheet.strokes.map(painted => Stroke { width: painted.width, dabs: painted.dabs })
  Recipe { mode: sheet.mode, strokes: made + unpainted }
}

// The latest of these that there's room to save, leaving out any that are bare.
pub fn worth_keeping(pictures: [Recipe]) -> List<Recipe> {
  var kept = List<Recipe>(), room = max_earlier_dabs
  for picture in reverse pictures {
    dabs = picture.strokes.sum(painted => painted.dabs.size)
    if 0 < dabs <= room and kept.size < max_earlier_pictures {
      kept.insert(0, picture)
      room -= dabs
    }
  }

  kept
}

fn is_in_reach(painted: Stroke) -> Bool {
  painted.dabs.all(dab => -reach <= dab.x <= reach and -reach <= dab.y <= reach)
}
