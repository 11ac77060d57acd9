// What the browser keeps, and how this tab follows the saves that other tabs make.
import storage
import ./demo
import ./painting
import ./rules/game { Game }
import ./rules/recipe { Bookmark, Recipe }
import ./session

// The pictures that aren't on show have a slot of their own, so that a stroke needn't write them
// all again. It has the later ones too, and its key is the one that older saves use.
live bookmark = storage.slot("picture", Bookmark {}, on.outside_change: follow_other_tab())
live others = storage.slot("earlier", List<Recipe>(), on.outside_change: follow_other_tab())

pub fn saved_game() -> Game { Game(@others.value, @bookmark.value) }

pub fn save(game: Game) {
  (kept, place) = game.to_save()
  if kept != @others.value or @others.has_failed { @others.set(kept) }

  // Until that's saved, the old bookmark may have the only copy of a picture.
  if not @others.has_failed { @bookmark.set(place) }
}

// Every tab takes up what another has saved, or its own next save would erase that.
fn follow_other_tab() {
  demo.stop()
  painting.drop_stroke()
  session.reopen()
}

// A tab that the browser had frozen hasn't heard of those saves.
task catch_up {
  loop {
    await Window.wait_for(["visibilitychange"])
    @others.read_again()
    @bookmark.read_again()
  }
}
