// The crane on bare paper, with its parts labeled.
import browser
import ./belongings
import ./brush { Brush, letter }
import ./pose { Pose }
import ./quick { fill }
import ./shapes { Point, Rect, line, oval }
import ./specimen { Specimen, raised_hook }

pub const portrait_area = Rect(-150, -200, 460, 240)

pub fn paint(pen: CanvasRenderingContext2D, sharpness: F64) {
  pen.scale(sharpness, sharpness)
  pen.translate(-portrait_area.x, -portrait_area.y)
  pen.line_join = :round
  var brush = Brush(pen)
  paint_ground(edit brush)

  // Both loads hang just where they balance. The crib is drawn faintly.
  pose = Pose { feet: Point(0, 0), reach: 3 }
  Specimen(sharpness).draw(pen, pose, raised_hook(pose))
  brush.lines("M 38 -58 L 54 -88 70 -58", pigment: :umber)
  brush.at(54, -27, (edit it) => belongings.paint(edit it, :bathtub))
  pen.global_alpha = 0.45
  brush.lines("M 180 -118 L 180 -88 M 164 -64 L 180 -88 196 -64", pigment: :umber)
  brush.at(180, -27, (edit it) => belongings.paint(edit it, :crib))
  pen.global_alpha = 1

  note(edit brush, "a. The counterweight", Point(-92, -180), line(-88, -175, -76, -135))
  note(edit brush, "b. The plumb line", Point(-100, -44), line(-84, -54, -50, -70))
  note(edit brush, "c. The hook, its one idea", Point(104, -180), line(92, -175, 61, -110))
  note(edit brush, "d. The part that snags", Point(238, -156), line(232, -151, 222, -132))
  note(edit brush, "e. A bathtub balances close in,", Point(48, 31), line(54, 20, 54, -30))
  note(edit brush, "and a crib far out.", Point(180, 31), line(180, 20, 180, -32))
}

fn paint_ground(edit brush: Brush) {
  brush.wash(oval(80, -92, 205, 72), :cerulean, strength: 0.14, bleed: 12)
  brush.wash(oval(60, -100, 150, 50), :cerulean, strength: 0.1, bleed: 12)
  brush.wash(oval(70, 1, 185, 10), :sand, strength: 0.6, bleed: 4)
  brush.wash(oval(10, 1, 50, 4), :umber, strength: 0.3)
  for x in [-92.0, -66.0, -36.0, 96.0, 118.0, 214.0, 236.0] {
    y = brush.between(-2, 5)
    brush.at(x, y, (edit it) => {
      it.lines("M 0 0 Q -1 -7 -6 -10 M 1 0 Q 0 -10 3 -16 M 2 0 Q 4 -6 9 -8", pigment: :sap)
      fill(it.pen, oval(3, -16, 1.8, 1.8), :ochre)
    })
  }
}

fn note(edit brush: Brush, words: Str, middle: Point, leader: [Point]) {
  brush.ink(leader, width: 0.35)
  letter(brush.pen, words, middle, "italic 11.5px")
}
