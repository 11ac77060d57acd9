// A sheet of paper: the strokes that have been made on it, and the picture that they came to.
import ./roll { Picture, Roll }
import ./stroke { Stroke }

pub type Sheet { pub readonly strokes: List<Frozen<Stroke>>, pub readonly picture: Picture }

pub fn Sheet.new() -> Sheet { Sheet { strokes: [], picture: Picture() } }

pub fn Sheet.last_stroke(self) -> Stroke? { try @strokes.last() }

pub fn Sheet.accepts(self, painted: Stroke) -> Bool { painted.adds_land_to(@picture.world) }

pub fn Sheet.roll_for(self, painted: Stroke) -> Roll { Roll(@picture, painted, :solid) }

pub fn Sheet.after(self, painted: Stroke) -> Sheet {
  Sheet { strokes: @strokes + [Frozen.of(painted)], picture: @picture.after(painted, :solid) }
}
