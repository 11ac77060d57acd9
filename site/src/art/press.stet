// A two-color press. Everything is drawn on a pink plate or a blue one, and purple is only ever
// where the two overprint.
import browser
import math
import random
import ../rules/vector { Vector }
import ./layout { Layout }

pub const paper_color = "#fbf3e2"
const grain_size = 256

pub type Pen = OffscreenCanvasRenderingContext2D

pub table Ink | color: Str | grain_seed: u64 {
  pink        | "#ff48b0"  | 1
  blue        | "#3f97f2"  | 2
}

type Plate { pen: Pen, grain: CanvasPattern }

pub type Press { pink: Plate, blue: Plate, fibers: CanvasPattern }

pub fn Press.new() -> Press {
  Press { pink: Plate(:pink), blue: Plate(:blue), fibers: speckles(3, strength: 0.1) }
}

// Wipes a plate, and returns its pen, which draws in the view's units. The blue plate sits `slip`
// of those units out of register.
pub fn Press.start(self, ink: Ink, layout: Layout, slip: F64) -> Pen {
  pen = if ink == :pink { @pink.pen } else { @blue.pen }
  if F64(pen.canvas.width) != layout.width { pen.canvas.width = layout.width }
  if F64(pen.canvas.height) != layout.height { pen.canvas.height = layout.height }
  pen.reset_transform()
  pen.clear_rect(0, 0, layout.width, layout.height)
  pen.translate(layout.width / 2.0, layout.height / 2.0)
  pen.scale(layout.scale(), layout.scale())
  if ink == :blue { pen.translate(offset_of(slip).x, offset_of(slip).y) }
  pen.fill_style = ink.color
  pen.stroke_style = ink.color
  pen.line_cap = :round
  pen.line_join = :round
  pen.text_align = :center
  pen.text_baseline = :middle
  pen
}

pub fn offset_of(slip: F64) -> Vector { Vector { x: 0.8, y: 0.6 } * slip }

pub fn Press.print(self, paper: CanvasRenderingContext2D, layout: Layout) {
  paper.global_composite_operation = :source_over
  paper.fill_style = paper_color
  paper.fill_rect(0, 0, layout.width, layout.height)
  paper.fill_style = @fibers
  paper.fill_rect(0, 0, layout.width, layout.height)

  @pink.roughen(layout)
  @blue.roughen(layout)
  paper.global_composite_operation = :multiply
  paper.draw_image(@pink.pen.canvas, 0, 0)
  paper.draw_image(@blue.pen.canvas, 0, 0)
}

// Whatever `draw` draws is taken off the plate, so that the paper shows.
pub fn knock_out(pen: Pen, draw: fn()) {
  pen.save()
  pen.global_composite_operation = :destination_out
  draw()
  pen.restore()
}

// Whatever `draw` draws gets only this share of the ink.
pub fn tint(pen: Pen, share: F64, draw: fn()) {
  pen.save()
  pen.global_alpha = share
  draw()
  pen.restore()
}

pub fn trace_circle(pen: Pen, x: F64, y: F64, radius: F64) {
  pen.begin_path()
  pen.arc(x, y, radius, 0, math.tau)
}

pub fn set_type(pen: Pen, size: F64) { pen.font = "italic 700 {size.round()}px Georgia, serif" }

fn Plate.new(ink: Ink) -> Plate {
  Plate { pen: new_pen(1), grain: speckles(ink.grain_seed, strength: 0.75) }
}

fn Plate.roughen(self, layout: Layout) {
  // The grain grows with the picture, or it would vanish on a sharp screen.
  coarseness = max((layout.scale() * 2.4).round(), 1.0)
  knock_out(@pen, () => {
    @pen.set_transform(coarseness, 0, 0, coarseness, 0, 0)
    @pen.fill_style = @grain
    @pen.fill_rect(0, 0, layout.width, layout.height)
  })
}

// A faint mottle, with a few strong flecks.
fn speckles(seed: u64, strength: F64) -> CanvasPattern {
  var rng = random.new(seed), pixels = List<u8>()
  for _ in 0..grain_size * grain_size {
    opacity = strength * (0.16 * rng.float() + 0.84 * rng.float().powi(16))
    pixels.extend([90, 60, 30, u8((opacity * 255.0).to_int_clamped(0, 255))])
  }

  pen = new_pen(grain_size)
  pen.put_image_data(ImageData(Uint8ClampedArray(pixels), grain_size), 0, 0)
  pen.create_pattern(pen.canvas, "repeat") else panic("a finished canvas makes a pattern")
}

fn new_pen(size: Int) -> Pen {
  OffscreenCanvas(size, size).get_context("2d") else panic("a new canvas has a 2D context")
}
