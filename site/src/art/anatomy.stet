// Paints the parts of the crane that keep their shape. Those that tilt have their origin at the
// top of the mast.
import ../rules/balance { last_notch }
import ../rules/crane { first_sagging_notch }
import ./brush { Brush }
import ./layout { pace_width, story_height }
import ./pigments { Pigment }
import ./quick { fill }
import ./shapes { Point, box, line, mix, oval, parse_path }

// The part of the arm that's beyond here sags under a load, and is painted red as a warning.
pub const arm_joint = (F64(first_sagging_notch) - 0.5) * pace_width
const arm_length = (F64(last_notch) + 0.5) * pace_width

// The mast is long enough to stretch up a story. What isn't needed is clipped.
pub fn paint_mast(edit brush: Brush) {
  height = story_height + 90.0
  fill(brush.pen, box(-8, 0, 16, height), :paper, opacity: 0.7)
  brush.wash(box(-8, 0, 16, height), :ochre)
  for i in 0..17 {
    brush.at(
      0,
      F64(i) * 16.0,
      (edit it) => it.lines("M -8 0 L 8 0 -8 16 M -8 0 L 8 16", width: 0.6),
    )
  }

  for x in [-9.0, 6.0] {
    brush.solid(box(x, 0, 3, height), :ochre, strength: 1.2, outline: 0.8)
  }
}

pub fn paint_inner_arm(edit brush: Brush) {
  paint_lattice(edit brush, 1, first_sagging_notch - 1, :ochre)
}

// This one's origin is at the joint.
pub fn paint_outer_arm(edit brush: Brush) {
  brush.at(
    -arm_joint,
    0,
    (edit it) => paint_lattice(edit it, first_sagging_notch, last_notch, :madder),
  )
  brush.at(
    arm_length - arm_joint,
    0,
    (edit it) => it.solids("M 0 -7 Q 14 -6 22 2 L 0 1.5 Z", :umber, strength: 1.2),
  )
}

fn paint_lattice(edit brush: Brush, first: Int, last: Int, pigment: Pigment) {
  (from, to) = ((F64(first) - 0.5) * pace_width, (F64(last) + 0.5) * pace_width)
  outline: List<Point> = [Point(from, 0), arm_top(from), arm_top(to), Point(to, 0)]
  brush.solid(outline, :ochre, strength: 0.7, outline: 1.2)
  brush.wash(outline, pigment, strength: 0.45)
  brush.solid(box(from, -1.5, to - from, 3), pigment, strength: 1.2, outline: 0.8)
  for notch in first..=last {
    x = F64(notch) * pace_width
    brush.ink(
      [arm_top(x - pace_width / 2.0), Point(x, -1), arm_top(x + pace_width / 2.0)],
      width: 0.8,
    )
  }
}

// The arm tapers like a beak.
fn arm_top(x: F64) -> Point { Point(x, mix(-17, -7, x / arm_length)) }

pub fn paint_tail(edit brush: Brush) {
  brush.lines("M -72 -9 L -3 -40 126 -12", width: 0.6)
  for i in 0..6 {
    (x, y) = (F64(i * i) * 0.8 - 118.0, F64(i) * 9.0 - 22.0)
    plume = "M -76 -6 Q -102 {y - 18.0} {x} {y} Q -96 {y - 2.0} -76 0"
    brush.solids(plume, if i % 2 == 0 { :indigo } else { :slate })
  }

  brush.solid(box(-82, -8, 70, 8), :ochre)
  brush.lines("M -80 0 L -72 -8 -64 0 -56 -8 -48 0 -40 -8 -32 0 -24 -8", width: 0.7)
  for i in 0..3 {
    slab = box(F64(i) * 8.0 - 86.0, -12, 8, 34.0 - F64(i) * 3.0)
    brush.solid(slab, :stone)
    brush.hatch(slab, spacing: 3.0 + 2.0 * F64(i))
  }
}

// The cab is its head, and has a red crown as other cranes do.
pub fn paint_head(edit brush: Brush) {
  brush.solids("M -10 -24 L -3 -41 5 -24", :ochre)
  brush.solids(
    "M -3 -39 Q -18 -50 -22 -40 Q -12 -42 -3 -39 Q -14 -56 -5 -54 Q 0 -48 -3 -39",
    :madder,
  )
  brush.solids(
    "M -16 10 Q -23 6 -21 -12 Q -19 -28 0 -28 Q 20 -28 25 -15 L 25 2 Q 20 11 6 10 Z",
    :sand,
    strength: 0.2,
  )
  brush.washes("M -19 -17 Q -14 -29 2 -28 Q 16 -28 22 -19 Q 2 -25 -19 -17", :madder, strength: 1.3)
  brush.washes("M -21 -8 Q -10 -6 -4 10 L -16 10 Q -22 6 -21 -8", :slate, strength: 0.7)
  brush.bloom(Point(10, 2), 8, :rose, 0.8)
  brush.lines("M -17 -2 L -13 2 M -17 3 L -13 7 M -12 -1 L -9 4", width: 0.5)
  brush.solid(box(-13, 10, 26, 5), :umber)
}

// The winch house is its body, and is still downy. Its origin is at the hips.
pub fn paint_body(edit brush: Brush) {
  body =
    parse_path("M -34 -27 Q -20 -22 -10 -28 L 10 -28 Q 27 -24 23 -9 Q 18 4 -2 3 Q -26 1 -34 -27")[0]
  brush.solid(body, :ochre, outline: 1.2)
  brush.washes("M -26 -10 Q 0 0 22 -10 Q 18 4 -2 3 Q -18 2 -26 -10", :sienna, strength: 0.5)
  brush.solids(
    "M 8 -19 Q -6 -25 -29 -17 L -20 -14 -24 -11 -14 -9 -16 -6 Q 10 -2 8 -19",
    :sienna,
    strength: 0.6,
  )
  brush.lines(
    "M -20 -14 L -5 -16 M -14 -9 L -3 -11 M 14 -20 L 16 -16 M 18 -15 L 19 -11 M 13 -11 L 14 -7",
    width: 0.5,
  )
  brush.solid(oval(3, -15, 3, 3), :stone, outline: 0.6)
}

// The origin is where the cable ends.
pub fn paint_hook(edit brush: Brush) {
  brush.lines("M 0 10 L 0 14 Q -6 17 -4 22 Q 1 27 5 19", width: 2.2)
  brush.solid(oval(0, 5, 6.5, 7), :madder)
  brush.solid(oval(0, 5, 2, 2), :paper, outline: 0.6)
}

// The origin is at the handle.
pub fn paint_umbrella(edit brush: Brush) {
  brush.lines("M 0 0 L 0 -70", width: 1.6)
  brush.solids(
    "M -56 -28 Q -46 -62 0 -63 Q 46 -62 56 -28 Q 38 -39 20 -28 Q 0 -39 -20 -28 Q -38 -39 -56 -28",
    :cerulean,
  )
  brush.solids("M -20 -28 Q -18 -54 0 -63 Q 18 -54 20 -28 Q 0 -39 -20 -28", :paper)
}
