// Turns the pointer's path into a stroke of evenly spaced dabs.
import ./angle { Tilt, radians }
import ./balance { weight_of }
import ./cell_set { CellSet }
import ./duel
import ./grid { Point, reach }
import ./limbs
import ./sheet { Sheet }
import ./stroke { Stroke, Width, cells_under }
import ./vector { Vector }

// Close enough that the finest line is watertight.
const dab_spacing = 12.0

// What the next dab would have done to the rival, if the brush hadn't stopped.
pub type Foul = covering | sealing

pub type Brush {
  pub readonly stroke: Stroke,
  is_mirrored: Bool,
  pub readonly foul: Foul? = none,
  // Where it's being held, on the grid. The last dab can be a little behind.
  middle: Vector = Vector {},
  // What `weight_of` would give if this stroke and any wet ink were land.
  pub readonly weight: Point,
  unpainted: CellSet,
  tilt: Tilt,
  off_limits: CellSet,
  rivals_water: List<Int>,
  max_dabs: Int,
}
  // Every dab has a twin or none does, and the two halves together never overdraw the ink.
  claim @stroke.twins.size == if @is_mirrored { @stroke.dabs.size } else { 0 }
  claim @stroke.dabs.size + @stroke.twins.size <= @max_dabs

pub fn Brush.new(sheet: Sheet, width: Width, is_mirrored: Bool = false) -> Brush {
  world = sheet.inked_world()
  Brush {
    stroke: Stroke { width, dabs: [] },
    is_mirrored,
    weight: weight_of(world.cells),
    unpainted: CellSet.free_in(world),
    tilt: Tilt(radians(sheet.picture.angle)),
    off_limits: duel.off_limits(sheet),
    rivals_water: duel.rivals_water(sheet),
    max_dabs: duel.max_dabs(sheet),
  }
}

// Goes straight toward `pointer`, which is a place in the view, until the ink runs out or the rival
// is in the way. Beyond the reach, the brush slides along the ring.
pub fn Brush.drag_to(edit self, pointer: Vector) {
  radius = @stroke.width.radius
  @middle = @tilt.to_grid(pointer).limited_to(F64(reach - radius))
  while @has_ink() and @next_dab(@middle) is some(dab) {
    twin = @twin_of(Vector.to(dab)).map(place => place.rounded())
    var covered = cells_under(dab, radius)
    if twin is some(place) { covered.append(cells_under(place, radius)) }
    @foul = @foul_of(covered)
    if @foul is not none { return }
    @stroke.dabs.push(dab)
    if twin is some(place) { @stroke.twins.push(place) }
    for index in covered { @weigh(index) }
  }
}

// Whether there's enough for another dab, with its twin.
pub fn Brush.has_ink(self) -> Bool {
  @stroke.dab_count() + (if @is_mirrored { 2 } else { 1 }) <= @max_dabs
}

// Whether the middle of the brush, or of its twin, is over the head, a flipper or the tail.
pub fn Brush.is_over_a_limb(self) -> Bool {
  limbs.show_at(@middle) or (@twin_of(@middle) is some(twin) and limbs.show_at(twin))
}

// Both places are on the grid, and the mirror is upright in the view.
fn Brush.twin_of(self, place: Vector) -> Vector? {
  if @is_mirrored { @tilt.to_grid(@tilt.to_view(place).mirrored()) } else { none }
}

fn Brush.foul_of(self, covered: [Int]) -> Foul? {
  if @off_limits.has_any(covered) { return :covering }
  if @rivals_water.is_empty() { return none }
  var free = copy @unpainted
  for index in covered { free.remove(index) }
  if free.joined_to_the_edge().has_all(@rivals_water) { none } else { :sealing }
}

fn Brush.weigh(edit self, index: Int) {
  if not @unpainted.has(index) { return }
  @unpainted.remove(index)
  @weight.x += grid.middle_of(index).x
  @weight.y += grid.middle_of(index).y
}

fn Brush.next_dab(self, target: Vector) -> Point? {
  last = @stroke.dabs.last() else return target.rounded()
  gap = target - Vector.to(last)
  if gap.length() < dab_spacing { return none }
  (Vector.to(last) + gap.limited_to(dab_spacing)).rounded()
}
