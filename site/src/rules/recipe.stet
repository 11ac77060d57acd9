// What's saved of a picture. The same steps always give the same rolls, so they're all it takes.
import json { Json }
import ./grid { reach }
import ./sheet { Mode }
import ./step { Step }

// These limit the pictures that aren't on show, all together. A browser gives a page about 5 MB,
// and they leave over half of it for the one that is.
const max_saved_pictures = 10
const max_saved_dabs = 100_000

pub data Recipe { mode: Mode = :solo, steps: List<Step> = [] }
  where steps.all(step => is_in_reach(step))

// What's saved of the picture on show. `steps` are those that haven't been undone.
pub data Bookmark { mode: Mode = :solo, steps: List<Step> = [], redo: Redo? = none }
  where steps.all(step => is_in_reach(step))

// The other pictures are saved in one list, whose last `later_pictures` are ahead of the one on
// show. So a bookmark that's saved with no Redo makes them all earlier ones, and loses none.
pub data Redo { steps: List<Step> = [], later_pictures: Size = 0 }
  where steps.all(step => is_in_reach(step))

// Steps are saved under the name "strokes", which dates from when a stroke was the only kind. A new
// name would leave every older save unread.
pub Recipe is Json { steps as "strokes" }
pub Bookmark is Json { steps as "strokes" }
pub Redo is Json { steps as "strokes" }

// Whether the first `count` steps leave any ink wet.
pub fn Recipe.is_wet_after(self, count: Size) -> Bool { count > 0 and @steps[count - 1] is :wet(_) }

pub fn Recipe.dab_count(self) -> Int { @steps.sum(step => step.dab_count()) }

// A picture is a person's own if they made any of its steps, even one that's been undone.
pub fn Recipe.is_own(self) -> Bool { @steps.any(step => step.is_own()) }

// Show me can paint its cat again. A picture that's over the limit by itself would push out all the
// others, and still not fit.
pub fn Recipe.can_be_kept(self) -> Bool { @is_own() and 0 < @dab_count() <= max_saved_dabs }

pub spec fn is_room_for(pictures: [Recipe]) -> Bool {
  pictures.size <= max_saved_pictures
    and pictures.sum(picture => picture.dab_count()) <= max_saved_dabs
}

// `kept` is the end of `all`, and there's no room for any more of it.
pub spec fn is_all_that_fits(kept: [Recipe], all: [Recipe]) -> Bool {
  kept.size <= all.size
    and identical(kept, all[all.size - kept.size..])
    and is_room_for(kept)
    and every first in 0..all.size - kept.size { not is_room_for(all[first..]) }
}

// The last of these, as many as there's room to save.
pub fn worth_keeping(pictures: [Recipe]) -> List<Recipe> {
  spec all = pictures.filter(picture => picture.can_be_kept())
  claim is_all_that_fits(result, all)

  var kept = pictures.filter(picture => picture.can_be_kept())
  while kept.size > max_saved_pictures
      or kept.sum(picture => picture.dab_count()) > max_saved_dabs {
    invariant kept.size <= all.size and identical(kept[..], all[all.size - kept.size..])
    invariant every first in 0..all.size - kept.size { not is_room_for(all[first..]) }

    kept.remove(0)
  }

  kept
}

fn is_in_reach(step: Step) -> Bool {
  match step {
    :stroke(painted) | :wet(painted) =>
      painted.all_dabs().all(dab => -reach <= dab.x <= reach and -reach <= dab.y <= reach)
    :let_go | :blot(_) => true
  }
}
