// The water that has been carried up out of the sea, and whose it is in a match.
import ./angle { Tilt, radians }
import ./grid
import ./loops { walls_of }
import ./pools
import ./roll { Picture }
import ./vector { Vector }
import ./world { Player, World }

// `cells` is the part of `pool` that's above the sea, and `middle` is its place in the view.
pub data Catch {
  pool: List<Int>,
  cells: List<Int>,
  middle: Vector,
  owner: Player?,
  is_sealed: Bool,
}

// Each of its cells has a drop that's above the sea, and no wall divides them.
pub spec fn is_caught_in(picture: Picture, caught: Catch) -> Bool {
  pools.is_undivided(walls_of(picture.world), caught.pool) and every index in caught.cells {
    caught.pool.has(index)
      and picture.world.at(index) is :pool
      and Tilt(radians(picture.angle)).view_of_cell(index).y < 0.0
  }
}

pub fn find_all(picture: Picture) -> List<Catch> {
  claim every caught in result { is_caught_in(picture, caught) }

  tilt = Tilt(radians(picture.angle))
  outdoors = roll.outdoor_cells(picture.world)
  var found = List<Catch>()
  for pool in pools.find_all(picture.world) {
    cells = pool.filter(index => tilt.view_of_cell(index).y < 0.0)
    if cells.is_empty() { continue }

    // Water in a closed loop could never be tipped out, so it scores for nobody.
    is_sealed = not outdoors.has(cells[0])
    owner = if is_sealed { none } else { owner_of(pool, picture.world) }
    found.push(Catch { middle: middle_of(cells, tilt), pool, cells, owner, is_sealed })
  }

  found
}

pub fn drops_held(catches: [Catch], player: Player) -> Int {
  claim result >= 0

  catches.sum(caught => if caught.owner == player { caught.cells.size } else { 0 })
}

// A pool belongs to whoever painted more of its shore.
fn owner_of(pool: [Int], world: World) -> Player? {
  lead = shore_length(pool, world, :solid) - shore_length(pool, world, :striped)
  if lead > 0 { :solid } else if lead < 0 { :striped } else { none }
}

fn shore_length(pool: [Int], world: World, player: Player) -> Int {
  pool.sum(index => grid.side_steps.count(step => world.at(index + step) == :land(player)))
}

fn middle_of(cells: [Int], tilt: Tilt) -> Vector {
  var sum = Vector {}
  for index in cells { sum += tilt.view_of_cell(index) }
  sum / F64(cells.size)
}
