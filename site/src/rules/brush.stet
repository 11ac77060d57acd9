// Turns the pointer's path into a stroke of evenly spaced dabs.
import ./angle { Tilt, radians }
import ./grid { reach }
import ./sheet { Sheet }
import ./stroke { Stroke }
import ./vector { Vector }

// Close enough that the finest line is watertight.
const dab_spacing = 12.0

// Drags the brush straight toward `pointer`, which is a place in the view. Beyond the reach, the
// brush slides along the ring.
pub fn drag(edit wet: Stroke, pointer: Vector, sheet: Sheet) {
  tilt = Tilt(radians(sheet.picture.angle))
  target = tilt.to_grid(pointer).limited_to(F64(reach - wet.width.radius))
  while next_dab(wet, target) is some(dab) { wet.dabs.push(dab) }
}

fn next_dab(wet: Stroke, target: Vector) -> grid.Point? {
  last = wet.dabs.last() else return target.rounded()
  gap = target - Vector.to(last)
  if gap.length() < dab_spacing { return none }
  (Vector.to(last) + gap.limited_to(dab_spacing)).rounded()
}
