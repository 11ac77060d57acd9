part of game

// What follows for a game from `worth_keeping`, which knows nothing of earlier and later, or cats.
proof fn the_right_pictures_are_saved(game: Game, saved: [Recipe], bookmark: Bookmark) {
  spec others = recipes(game.earlier) + recipes(game.later)
  spec all = others.filter(picture => picture.can_be_kept())
  spec later_count = game.later.count(draft => draft.recipe.can_be_kept())

  require recipe.is_all_that_fits(saved, all)
  require (bookmark.redo else Redo {}).later_pictures == min(later_count, saved.size)

  claim game.saves_all_that_fit(saved, bookmark)
  claim game.gives_cats_no_room(saved)

  prove identical(all[..], keepable(game.earlier) + keepable(game.later))
  prove later_count == keepable(game.later).size
  prove if recipe.is_room_for(all) { identical(saved, all[0..]) }

  // If a person's pictures fit together, none of them is over the limit by itself.
  own = others.filter(picture => picture.is_own() and picture.dab_count() > 0)
  prove if recipe.is_room_for(own) { identical(own[..], all[..]) }
}
