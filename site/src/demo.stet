// "Show me" paints a cat and gives it blue eyes, with the same brush that a person uses.
import ./painting
import ./rules/angle { Tilt, radians }
import ./rules/grid { Point }
import ./rules/stroke { Width }
import ./rules/vector { Vector }
import ./session
import ./stage

const stroke_time = 1600ms

// The corners are on the grid, so they describe the upright picture.
data Lesson { caption: Text, width: Width, corners: List<(Int, Int)> }

const lessons: List<Lesson> = [
  Lesson {
    caption: "First a cat’s head. Land is heavy, so under it goes.",
    width: :fine,
    corners: head(),
  },
  Lesson {
    caption: "You can paint under water too. Here are its eyes…",
    width: :fine,
    corners: eye(-175),
  },
  Lesson {
    caption: "You can paint under water too. Here are its eyes…",
    width: :fine,
    corners: eye(175),
  },
  Lesson { caption: "…and a grin that’s deep enough to scoop.", width: :fine, corners: grin },
  Lesson {
    caption: "Now a huge tail on the far side, to swing it all up.",
    width: :huge,
    corners: tail,
  },
]

const grin: List<(Int, Int)> = [(-170, -465), (-160, -345), (160, -345), (170, -465)]

const tail: List<(Int, Int)> = [
  (0, 100), (20, 400), (330, 600), (200, 940), (-250, 920), (-380, 600), (-150, 560), (-60, 680),
]

// The chin is left open, or the whole face would fill.
fn head() -> List<(Int, Int)> {
  right: List<(Int, Int)> = [
    (110, -270), (450, -330), (470, -580), (380, -700), (370, -900), (340, -910), (170, -770),
  ]
  right + right.reversed().map(((x, y)) => (-x, y))
}

fn eye(x: Int) -> List<(Int, Int)> {
  (left, right) = (x - 90, x + 90)
  [(x - 20, -690), (right, -690), (right, -525), (left, -525), (left, -690), (x + 20, -690)]
}

pub var caption: Text? = none

pub action show() {
  restart if running

  painting.drop_stroke()
  session.start_over(:solo)
  for lesson in lessons {
    @caption = lesson.caption
    await teach(lesson)
    await until not stage.is_moving
  }

  @caption = none
}

pub fn stop() {
  show.stop()
  @caption = none
  if painting.holder is some(:show_me) { painting.drop_stroke() }
}

fn teach(lesson: Lesson) {
  tilt = Tilt(radians(session.game.sheet().picture.angle))
  var path = lesson.corners.map(((x, y)) => tilt.to_view(Vector.to(Point { x, y })))
  for _ in 0..3 { path = rounded_off(path) }

  painting.lower_brush(:show_me, path[0], lesson.width)
  for place in path {
    await sleep(stroke_time / path.size)
    painting.move_brush(place)
  }

  painting.lift_brush()
}

// Cuts each corner off, a quarter of the way along its two sides.
fn rounded_off(path: [Vector]) -> List<Vector> {
  var rounded: List<Vector> = [path[0]]
  for at in 1..path.size {
    quarter = (path[at] - path[at - 1]) / 4.0
    rounded.extend([path[at - 1] + quarter, path[at] - quarter])
  }

  rounded + [path[path.size - 1]]
}
