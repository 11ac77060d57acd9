// A sheet of paper: the strokes that have been made on it, and the picture that they came to.
import ./roll { Picture }
import ./stroke { Stroke }

pub type Sheet { pub readonly strokes: List<Stroke>, pub readonly picture: Picture }

pub fn Sheet.new() -> Sheet { Sheet { strokes: [], picture: Picture() } }

pub fn Sheet.accepts(self, painted: Stroke) -> Bool { painted.adds_land_to(@picture.world) }

pub fn Sheet.paint(edit self, painted: Stroke) {
  @picture = @picture.after(painted, :solid)
  @strokes.push(painted)
}
