// How the page tests read ink from pixels. Places are in the view's units, from the middle of the
// turtle, with y down and the ring at 1,000.
import test_tabs { BrowserTab, TestColor, css }

pub type Canvas = easel | print

fn Canvas.target(self) -> Text { css("#{@name}") }

// How far a place is from the canvas's top left corner, in pixels. The print has the picture
// smaller, and above its middle.
pub fn pixel_of(tab: BrowserTab, x: Int, y: Int, canvas: Canvas = :easel) -> (F64, F64) {
  box = tab.bounding_box(canvas.target())
  scale = min(box.width, box.height) / 2150.0
  (zoom, middle) = if canvas == :print { (0.86, -265.0) } else { (1.0, 0.0) }
  (box.width / 2.0 + zoom * F64(x) * scale, box.height / 2.0 + (middle + zoom * F64(y)) * scale)
}

// Just one pixel, for a line or a gap that's no wider than that.
pub fn rgb_at(tab: BrowserTab, x: Int, y: Int, canvas: Canvas = :easel) -> TestColor {
  (left, top) = pixel_of(tab, x, y, canvas: canvas)
  tab.color_at(canvas.target(), left, top)
}

// Three pixels side by side, since any one may be a fleck of grain. All that follows reads these.
fn sample(tab: BrowserTab, x: Int, y: Int, canvas: Canvas = :easel) -> List<TestColor> {
  (left, top) = pixel_of(tab, x, y, canvas: canvas)
  [-1.0, 0.0, 1.0].map(step => tab.color_at(canvas.target(), left + step, top))
}

pub type Color = paper | pink | blue | purple

// Which plates have printed here in full. Pink ink absorbs green, and blue absorbs red.
pub fn color_at(tab: BrowserTab, x: Int, y: Int, canvas: Canvas = :easel) -> Color {
  pixels = sample(tab, x, y, canvas: canvas)
  darkest = pixels.min_by(pixel => pixel.r + pixel.g) else panic("there are three")
  match (darkest.g < 110, darkest.r < 140) {
    (false, false) => :paper
    (true, false) => :pink
    (false, true) => :blue
    (true, true) => :purple
  }
}

pub type Look = bare | wet | land

// How much pink there is, in the sky or in the sea. Wet ink absorbs some green, and land most.
pub fn look_at(tab: BrowserTab, x: Int, y: Int) -> Look {
  pixels = sample(tab, x, y)
  if y < 0 {
    green = pixels.sum(pixel => pixel.g) / 3
    return if green > 215 { :bare } else if green > 140 { :wet } else { :land }
  }

  // A wavelet adds green too, about half as much as it adds red.
  least_green = pixels.map(pixel => pixel.g - pixel.r / 2).sorted()[0]
  if least_green >= 92 { :bare } else if least_green >= 40 { :wet } else { :land }
}

// A pool that's marked for a blot has more red in it than plain water.
pub fn is_marked(tab: BrowserTab, x: Int, y: Int) -> Bool {
  sample(tab, x, y).all(pixel => 105 < pixel.r < 200)
}
