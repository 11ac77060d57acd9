// The two figures that the page shows. Each is counted from the water itself.
import ./angle { Tilt, radians }
import ./roll { Picture }
import ./world { all_water }

pub data Tally { caught: Int, in_sea: Int }

// A pool's drop counts as the sea's until it's been carried above the surface.
pub fn Tally.new(picture: Picture) -> Tally {
  claim result.caught + result.in_sea == all_water
  claim result.caught >= 0 and result.in_sea >= picture.world.sea

  tilt = Tilt(radians(picture.angle))
  var caught = 0, in_sea = picture.world.sea
  for index, cell in picture.world.cells {
    invariant caught + in_sea
      == picture.world.sea + picture.world.cells[..index].count(c => c is :pool)

    if cell is not :pool { continue }
    if tilt.view_of_cell(index).y < 0.0 { caught += 1 } else { in_sea += 1 }
  }

  Tally { caught, in_sea }
}
