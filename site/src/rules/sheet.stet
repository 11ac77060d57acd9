// A sheet of paper: the steps that have been made on it, and the picture that they came to.
import json { Json }
import ./angle { Tilt, radians }
import ./catches { Catch, is_caught_in }
import ./duel { Scores, is_scored, strokes_each }
import ./grid { cell_count }
import ./loops { is_closed_loop, is_outdoors, walls_of }
import ./roll { Picture, Roll, is_blotted, loops_keep_their_water }
import ./step { Step }
import ./stroke { Stroke, any_covers, is_painted }
import ./world { Player, World }

part proofs/sheet

pub type Mode = solo | duel
pub Mode is Json

// `strokes` are those that are land. The `wet` ones are no part of the picture yet.
pub type Sheet {
  pub readonly mode: Mode,
  pub readonly picture: Picture,
  pub readonly steps: List<Frozen<Step>> = [],
  pub readonly strokes: List<Frozen<Stroke>> = [],
  pub readonly wet: List<Frozen<Stroke>> = [],
  pub readonly catches: List<Catch> = [],
  pub readonly scores: Scores = Scores {},
}
  claim @mode == :solo or (@steps.size == @strokes.size <= 2 * strokes_each and @wet.is_empty())
  claim every caught in @catches { is_caught_in(@picture, caught) }
  claim @wet.is_empty() == not (@steps.size > 0 and @steps[@steps.size - 1].value is :wet(_))

pub fn Sheet.new(mode: Mode) -> Sheet { Sheet { mode, picture: Picture() } }

pub fn Sheet.last_step(self) -> Step? { try @steps.last() }

fn Sheet.wet_ink(self) -> List<Stroke> { @wet.map(painted => painted.value) }

// The world as it would be with the wet ink as land, before anything has moved.
pub fn Sheet.inked_world(self) -> World { stroke.painted_on(@picture.world, @wet_ink(), :solid) }

pub fn Sheet.painter_of(self, stroke_number: Int) -> Player {
  if @mode == :duel and stroke_number % 2 == 1 { :striped } else { :solid }
}

pub fn Sheet.next_player(self) -> Player { @painter_of(@strokes.size) }

pub fn Sheet.is_finished(self) -> Bool { @mode == :duel and @strokes.size == 2 * strokes_each }

pub fn Sheet.drops_caught(self) -> Int { @catches.sum(caught => caught.cells.size) }

// The pool that has a drop above the sea in this cell.
pub fn Sheet.catch_at(self, cell: Int) -> read Catch? {
  @catches.first_where(caught => caught.cells.has(cell))
}

// This is none if the stroke adds no land, breaks a rule of the match, or would roll wet ink. With
// no clock, chance or device to ask, the same stroke always causes the same roll.
pub fn Sheet.after_stroke(self, painted: Stroke) -> Sheet? uses nothing {
  // A stroke is refused for these reasons, and for no other.
  claim (result is not none)
    == (painted.covers_a_free_cell(@picture.world)
      and @wet.is_empty()
      and (@mode == :solo or duel.keeps_the_rules(self, painted)))

  claim if result is some(next) {
    next.mode == @mode and (@mode == :solo or next.next_player() != @next_player())
  }

  // The stroke's land is added, and no other. The canvas draws the land from the list of strokes.
  claim if result is some(next) {
    is_painted(@picture.world, [painted], @next_player(), next.picture.world)
      and next.strokes == @strokes + [Frozen.of(painted)]
  }

  claim if result is some(next) { loops_keep_their_water(@picture, next.picture) }

  // The picture that's kept is the one that the stage's roll comes to.
  claim if result is some(next) { identical(next.picture, @roll_for([painted]).outcome()) }

  // Water has to be tipped out, and can't just be shut in with a lid.
  claim if result is some(next) {
    every index in 0..cell_count {
      if duel.is_rivals_water(self, index) { is_outdoors(walls_of(next.picture.world), index) }
    }
  }

  claim if result is some(next) { is_scored(self, next) }

  // Points that have been scored are never lost.
  claim if result is some(next) {
    next.scores.solid >= @scores.solid and next.scores.striped >= @scores.striped
  }

  if not @wet.is_empty() or not painted.adds_land_to(@picture.world) { return none }
  if not duel.is_fair(self, painted) { return none }
  next = @with_step(:stroke(painted))

  // Rolling moves no wall, so what the stroke left open stays open.
  proof loops.same_land_has_same_walls(next.picture.world, @roll_for([painted]).world)
  next
}

// This is none in a match, or if the stroke covers nothing new.
pub fn Sheet.after_wet_stroke(self, painted: Stroke) -> Sheet? uses nothing {
  claim (result is not none)
    == (@mode == :solo and any index in 0..cell_count {
      painted.covers(index)
        and not @picture.world.cells[index].is_solid()
        and not any_covers(@wet_ink(), index)
    })

  // Nothing rolls, and no drop moves.
  claim if result is some(next) {
    identical(next, Sheet { ..self, steps: next.steps, wet: next.wet })
      and next.wet == @wet + [Frozen.of(painted)]
  }

  if @mode == :duel or not painted.adds_land_to(@inked_world()) { return none }
  @with_step(:wet(painted))
}

// All the wet ink becomes land, with one roll. This is none if there isn't any.
pub fn Sheet.after_letting_go(self) -> Sheet? uses nothing {
  claim (result is none) == @wet.is_empty()
  claim if result is some(next) {
    is_painted(@picture.world, @wet_ink(), :solid, next.picture.world)
      and next.strokes == @strokes + @wet
      and next.wet.is_empty()
  }

  claim if result is some(next) { loops_keep_their_water(@picture, next.picture) }
  claim if result is some(next) { identical(next.picture, @roll_for(@wet_ink()).outcome()) }
  claim if result is some(next) { identical(next.catches, catches.find_all(next.picture)) }

  if @wet.is_empty() { none } else { @with_step(:let_go) }
}

// One pool's caught drops go back to the sea. This is none if the cell isn't one of them.
pub fn Sheet.after_blot(self, cell: Int) -> Sheet? uses nothing {
  claim (result is not none)
    == (@mode == :solo and @wet.is_empty() and any caught in @catches { caught.cells.has(cell) })

  claim if result is some(next) {
    next.strokes == @strokes and next.wet.is_empty() and any caught in @catches {
      caught.cells.has(cell) and is_blotted(@picture, caught.cells, next.picture)
    }
  }

  claim if result is some(next) { identical(next.catches, catches.find_all(next.picture)) }

  // No land changes, and nothing goes but drops that are above the sea.
  claim if result is some(next) {
    every index in 0..cell_count {
      next.picture.world.cells[index] == @picture.world.cells[index]
        or (@picture.world.cells[index] is :pool
          and Tilt(radians(@picture.angle)).view_of_cell(index).y < 0.0)
    }
  }

  // Every closed loop but the one that was pressed keeps each of its drops where it is.
  claim if result is some(next) {
    every inside: List<Int> {
      if is_closed_loop(walls_of(@picture.world), inside) and not inside.has(cell) {
        every index in inside { next.picture.world.at(index) == @picture.world.at(index) }
      }
    }
  }

  if @mode == :duel or not @wet.is_empty() or @catch_at(cell) is none { return none }
  @with_step(:blot(cell))
}

// This is none if the step is refused.
pub fn Sheet.after_step(self, step: Step) -> Sheet? uses nothing {
  claim if result is some(next) {
    next.mode == @mode and next.steps == @steps + [Frozen.of(step)]
  }

  claim if step is :stroke(painted) { identical(result, @after_stroke(painted)) }
  claim if step is :wet(painted) { identical(result, @after_wet_stroke(painted)) }
  claim if step is :let_go { identical(result, @after_letting_go()) }
  claim if step is :blot(cell) { identical(result, @after_blot(cell)) }

  // A repaint gives the very sheet that was painted.
  claim result is none or identical(result, @repainted_with(step))

  match step {
    :stroke(painted) => @after_stroke(painted)
    :wet(painted) => @after_wet_stroke(painted)
    :let_go => @after_letting_go()
    :blot(cell) => @after_blot(cell)
  }
}

// A saved step was fair when it was made, so it isn't judged again by today's water and rules.
pub fn Sheet.repainted_with(self, saved: Step) -> Sheet? uses nothing {
  claim (result is none) == (@is_finished() or (@mode == :duel and saved is not :stroke(_)))
  claim if result is some(next) {
    next.mode == @mode and next.steps == @steps + [Frozen.of(saved)]
  }

  claim if result is some(next) and saved is :stroke(painted) {
    next.strokes == @strokes + [Frozen.of(painted)]
      and identical(next.picture, @roll_for([painted]).outcome())
      and is_scored(self, next)
  }

  if @has_room_for(saved) { @with_step(saved) } else { none }
}

fn Sheet.has_room_for(self, step: Step) -> Bool {
  @mode == :solo or (step is :stroke(_) and not @is_finished())
}

// Makes the step without judging it, as both a new step and a repainted one do.
fn Sheet.with_step(self, step: Step) -> Sheet {
  proved require @has_room_for(step)

  steps = @steps + [Frozen.of(step)]
  match step {
    :stroke(_) | :let_go => {
      landed = @landed_by(step)
      picture = @picture.after(landed, @next_player())
      caught = catches.find_all(picture)
      scores = @scores.plus(caught)
      strokes = @strokes + landed.map(painted => Frozen.of(painted))
      Sheet { mode: @mode, picture, steps, strokes, catches: caught, scores }
    }
    :wet(painted) => Sheet { ..self, steps, wet: @wet + [Frozen.of(painted)] }
    :blot(cell) => {
      // Only a damaged save blots where there's no water.
      picture = if @catch_at(cell) is some(caught) {
        @picture.blotted(caught.cells)
      } else {
        @picture
      }

      Sheet { ..self, steps, wet: [], catches: catches.find_all(picture), picture }
    }
  }
}

// The strokes that this step would turn into land.
pub fn Sheet.landed_by(self, step: Step) -> List<Stroke> {
  match step {
    :stroke(painted) => [painted]
    :let_go => @wet_ink()
    :wet(_) | :blot(_) => []
  }
}

// The roll that a step works out, to be watched a tick at a time.
pub fn Sheet.roll_for(self, landed: [Stroke]) -> Roll { Roll(@picture, landed, @next_player()) }
