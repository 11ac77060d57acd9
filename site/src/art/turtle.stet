// The turtle, on the grid. It goes on both plates, so its lines print purple.
import browser
import math { pi }
import ../rules/grid { back_height, belly_depth, shell_half_width }
import ../rules/limbs { Limb }
import ../rules/vector { Vector }
import ./press { Ink, Pen, knock_out, set_type, tint, trace_circle }

pub const snout = Vector { x: 470.0, y: -70.0 }

// The shapes are SVG paths.
const back =
  "M {-shell_half_width} 0 A {shell_half_width} {back_height} 0 0 1 {shell_half_width} 0 Z"

const belly =
  "M {-shell_half_width} 0 A {shell_half_width} {belly_depth} 0 0 0 {shell_half_width} 0 Z"

const scutes = "M -48 -178 H 48 L 82 -112 L 48 -46 M -48 -178 L -82 -112 L -48 -46"
  + " M -48 -178 L -70 -222 M 48 -178 L 70 -222 M 82 -112 H 168 L 200 -154 M 168 -112 L 196 -46"
  + " M -82 -112 H -168 L -200 -154 M -168 -112 L -196 -46"

const rim = "M -262 -46 H 262 Q 286 -20 270 0 H -270 Q -286 -20 -262 -46 Z"

const seams = "M -200 -46 V 0 M -120 -46 V 0 M -40 -46 V 0 M 40 -46 V 0 M 120 -46 V 0 M 200 -46 V 0"
  + " M -150 0 Q -145 55 -115 99 M 0 0 V 110 M 150 0 Q 145 55 115 99"

const sleeping_face = "M 108 -78 Q 128 -56 152 -74 M 112 -72 l -9 12 M 128 -65 l -2 14"
  + " M 208 -40 Q 175 -24 146 -33 M 190 -70 h 1"

const grunting_face = "M 104 -88 L 156 -78 M 110 -86 Q 124 -52 152 -78 M 134 -76 h 2"
  + " M 208 -40 Q 175 -44 146 -24 M 190 -70 h 1"

// The head, flippers and tail hold no water, and land is painted over them.
pub fn draw_limbs(pen: Pen, ink: Ink, seconds: F64, is_grunting: Bool) {
  breath = (seconds * 1.3).sin()
  draw_limb(pen, ink, limbs.tail, 0.35 * twitch(seconds, 5.3))
  draw_limb(pen, ink, limbs.back_flipper, 0.05 * breath + 0.22 * twitch(seconds, 7.1))
  draw_limb(pen, ink, limbs.front_flipper, -0.06 * breath + 0.18 * twitch(seconds, 9.7))

  nod = if is_grunting { -0.1 } else { 0.025 * breath }
  face = if is_grunting { grunting_face } else { sleeping_face }
  draw_limb(pen, ink, limbs.head, nod, markings: face)
}

// A short shiver, once in each `period` of seconds.
fn twitch(seconds: F64, period: F64) -> F64 {
  progress = max(seconds.floor_mod(period) - (period - 0.7), 0.0) / 0.7
  (progress * pi).sin() * (progress * 6.0 * pi).sin()
}

fn draw_limb(pen: Pen, ink: Ink, limb: Limb, bend: F64, markings: Str = "") {
  shape = Path2D()
  shape.move_to(limb.start.x, limb.start.y)
  for curve in limb.curves {
    shape.bezier_curve_to(curve[0], curve[1], curve[2], curve[3], curve[4], curve[5])
  }

  shape.close_path()
  pen.save()
  pen.translate(limb.joint.x, limb.joint.y)
  pen.rotate(bend)
  draw_part(pen, shape, if ink == :pink { 0.16 } else { 0.12 })
  pen.stroke(Path2D(markings))
  pen.restore()
}

pub fn draw_shell(pen: Pen, ink: Ink) {
  draw_part(pen, Path2D(belly), 0.1)
  draw_part(pen, Path2D(back), if ink == :pink { 0.55 } else { 0.42 })
  draw_part(pen, Path2D(rim), if ink == :pink { 0.3 } else { 0.1 })
  pen.stroke(Path2D(scutes))
  pen.stroke(Path2D(seams))
}

// To clip by, with the even-odd rule.
pub fn all_but_shell() -> Path2D {
  Path2D("M -2000 -2000 H 2000 V 2000 H -2000 Z {back} {belly}")
}

fn draw_part(pen: Pen, path: Path2D, share: F64) {
  knock_out(pen, () => pen.fill(path))
  tint(pen, share, () => pen.fill(path))
  pen.line_width = 10
  pen.stroke(path)
}

// Snores drift up from `start`, in the view. Under water, they're bubbles.
pub fn draw_snores(pen: Pen, start: Vector, seconds: F64) {
  for snore in 0..3 {
    age = (seconds / 4.5 + (F64(snore) + 0.5) / 3.0).floor_mod(1.0)
    size = (age * pi).sin().sqrt() * (36.0 + 60.0 * age)
    x = start.x + start.x.sign() * (20.0 + 110.0 * age) + 14.0 * (age * 9.0).sin()
    y = start.y - 50.0 - 250.0 * age
    if start.y < 0.0 {
      set_type(pen, size)
      pen.fill_text("z", x, y)
    } else if y > 0.0 {
      pen.line_width = 7
      trace_circle(pen, x, y, size / 3.5)
      knock_out(pen, () => pen.stroke())
    }
  }
}

// The further the turtle has to turn, the more it has to say.
pub fn draw_grunt(pen: Pen, start: Vector, turn: Int) {
  set_type(pen, 76.0)
  pen.fill_text(grunt_for(turn), start.x + start.x.sign() * 150.0, start.y + start.y.sign() * 130.0)
}

table grunt_for(turn: Int) -> Str {
  0..=149   => "mm."
  150..=899 => "hmph."
  else      => "hrrmph!"
}
