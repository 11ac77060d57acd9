// The rules of a two-player match: which strokes are fair, and how they're scored.
import ./catches { Catch, drops_held }
import ./cell_set { CellSet }
import ./grid { cell_count }
import ./roll
import ./sheet { Sheet }
import ./stroke { Stroke, cells_under }
import ./world { Player }

pub const strokes_each = 4
pub const dabs_per_turn = 110

pub data Scores { solid: Int = 0, striped: Int = 0 }

pub fn Scores.for_player(self, player: Player) -> Int {
  if player == :solid { @solid } else { @striped }
}

pub fn Scores.leader(self) -> Player? {
  claim every player: Player {
    (result == player) == (@for_player(player) > @for_player(player.rival()))
  }

  if @solid > @striped { :solid } else if @striped > @solid { :striped } else { none }
}

pub fn Scores.plus(self, caught: [Catch]) -> Scores {
  Scores {
    solid: @solid + drops_held(caught, :solid),
    striped: @striped + drops_held(caught, :striped),
  }
}

// Both players score for what they hold in the new picture.
pub spec fn is_scored(before: Sheet, next: Sheet) -> Bool {
  identical(next.catches, catches.find_all(next.picture)) and every player: Player {
    next.scores.for_player(player)
      == before.scores.for_player(player)
        + next.catches.sum(caught => if caught.owner == player { caught.cells.size } else { 0 })
  }
}

// Whether the next player may make this stroke. Outside a match, any stroke is fair.
pub fn is_fair(sheet: Sheet, painted: Stroke) -> Bool {
  claim result == (sheet.mode == :solo or keeps_the_rules(sheet, painted))

  if sheet.mode == :solo { return true }
  not sheet.is_finished()
    and painted.dab_count() <= dabs_per_turn
    and not covers_the_rival(sheet, painted)
    and not seals_the_rival_in(sheet, painted)
}

pub spec fn keeps_the_rules(sheet: Sheet, painted: Stroke) -> Bool {
  sheet.strokes.size < 2 * strokes_each
    and painted.dabs.size + painted.twins.size <= dabs_per_turn
    and spares_the_rival(sheet, painted)
    and not seals_the_rival_in(sheet, painted)
}

// The most that the next stroke can have.
pub fn max_dabs(sheet: Sheet) -> Int {
  if sheet.mode == :duel { dabs_per_turn } else { Int.max_value() }
}

fn covers_the_rival(sheet: Sheet, painted: Stroke) -> Bool {
  claim result == not spares_the_rival(sheet, painted)

  cells = off_limits(sheet)
  painted.all_dabs().any(dab => cells.has_any(cells_under(dab, painted.width.radius)))
}

fn seals_the_rival_in(sheet: Sheet, painted: Stroke) -> Bool {
  water = rivals_water(sheet)
  not water.is_empty() and not roll.outdoor_cells(sheet.roll_for([painted]).world).has_all(water)
}

// The rival's land and water, which the next stroke mustn't touch.
pub fn off_limits(sheet: Sheet) -> CellSet {
  claim every index in 0..cell_count { result.has(index) == is_rivals(sheet, index) }

  if sheet.mode == :solo { return CellSet() }
  rival = sheet.next_player().rival()
  var cells = CellSet()
  for index, cell in sheet.picture.world.cells {
    invariant every other in 0..cell_count {
      cells.has(other) == (other < index and sheet.picture.world.cells[other] == :land(rival))
    }

    if cell == :land(rival) { cells.add(index) }
  }

  for at, caught in sheet.catches {
    invariant every index in 0..cell_count {
      cells.has(index)
        == (sheet.picture.world.cells[index] == :land(rival)
          or is_held(sheet.catches[..at], index, rival))
    }

    if caught.owner == rival { cells.add_all(caught.pool) }
  }

  cells
}

// The cells of the rival's pools, which the next stroke mustn't shut in.
pub fn rivals_water(sheet: Sheet) -> List<Int> {
  claim every index: Int { result.has(index) == is_rivals_water(sheet, index) }

  if sheet.mode == :solo { return [] }
  rival = sheet.next_player().rival()
  sheet.catches.filter(caught => caught.owner == rival).flat_map(caught => caught.pool)
}

spec fn spares_the_rival(sheet: Sheet, painted: Stroke) -> Bool {
  every index in 0..cell_count {
    if painted.covers(index) { not is_rivals(sheet, index) }
  }
}

spec fn is_rivals(sheet: Sheet, index: Int) -> Bool {
  rival = sheet.next_player().rival()
  sheet.mode == :duel
    and (sheet.picture.world.at(index) == :land(rival) or is_held(sheet.catches, index, rival))
}

pub spec fn is_rivals_water(sheet: Sheet, index: Int) -> Bool {
  sheet.mode == :duel and is_held(sheet.catches, index, sheet.next_player().rival())
}

spec fn is_held(pools: [Catch], index: Int, player: Player) -> Bool {
  any caught in pools { caught.owner == player and caught.pool.has(index) }
}
