// Paints each thing, standing on the origin. None is more than 64 high, so that it clears the
// floor when it's carried.
import ../rules/things { Thing }
import ./brush { Brush }
import ./pigments { Pigment }
import ./shapes { box, line, oval }

pub fn paint(edit brush: Brush, thing: Thing) {
  match thing {
    :piano => piano(edit brush)
    :bathtub => bathtub(edit brush)
    :stove => stove(edit brush)
    :bookcase => bookcase(edit brush)
    :clock => clock(edit brush)
    :aquarium => aquarium(edit brush)
    :armchair => armchair(edit brush)
    :lemon_tree => lemon_tree(edit brush)
    :bicycle => bicycle(edit brush)
    :telescope => telescope(edit brush)
    :cello => cello(edit brush)
    :gramophone => gramophone(edit brush)
    :rocking_horse => rocking_horse(edit brush)
    :birdcage => birdcage(edit brush)
    :crib => crib(edit brush)
  }
}

fn piano(edit brush: Brush) {
  brush.solid(box(-30, -50, 60, 47), :umber, strength: 1.1)
  brush.solid(box(-33, -54, 66, 4), :umber)
  brush.hatch(box(-30, -20, 60, 17))
  for x in [-33.0, 28.0] { brush.solid(box(x, -21, 5, 21), :umber) }
  brush.solid(box(-34, -29, 68, 8), :paper)
  for x in -29..31 by 4 { brush.ink(line(F64(x), -29, F64(x), -24), width: 2) }
  brush.solid(box(-10, -46, 20, 14), :paper, outline: 0.6)
  brush.lines("M 0 -46 L 0 -32 M -8 -42 L 8 -42 M -8 -39 L 8 -39 M -8 -36 L 8 -36", width: 0.4)
  brush.lines("M -6 -3 L -2 -3 M 2 -3 L 6 -3", width: 3, pigment: :ochre)
}

fn bathtub(edit brush: Brush) {
  brush.lines("M 28 -32 L 28 -46 Q 24 -54 18 -45", width: 3.4)
  brush.lines("M 28 -32 L 28 -46 Q 24 -54 18 -45", width: 2, pigment: :ochre)
  brush.solids(
    "M -14 -33 L -17 -42 -8 -40 Q -10 -50 -3 -49 Q 1 -48 0 -45 L 4 -43 -1 -41 Q 3 -37 0 -33",
    :lamplight,
    strength: 1.2,
  )
  brush.solids("M -22 -10 Q -21 -3 -27 0 L -20 0 -13 -8 M 22 -10 Q 21 -3 27 0 L 20 0 13 -8", :ochre)
  brush.solids("M -36 -34 Q -32 -4 -14 -6 L 16 -6 Q 33 -5 34 -31", :verdigris, strength: 0.75)
  brush.solids("M -40 -39 Q -20 -33 37 -35 Q 40 -32 36 -29 Q -20 -27 -39 -33 Z", :paper)
  brush.lines("M -27 -25 Q -24 -13 -15 -12", width: 2, pigment: :paper)
}

fn stove(edit brush: Brush) {
  brush.solids(
    "M 11 -36 L 11 -60 27 -60 27 -53 19 -53 19 -36 M -23 -7 L -26 0 -19 0 -15 -7 M 23 -7 L 26 0 19 0 15 -7",
    :slate,
    strength: 1.2,
  )
  brush.solids("M -18 -39 Q -20 -51 -10 -51 Q -3 -51 -2 -44 L 4 -50 -1 -39 Z", :sienna)
  brush.lines("M -17 -48 Q -11 -63 -4 -49")
  brush.solid(box(-25, -36, 50, 30), :indigo)
  brush.solid(box(-28, -40, 56, 4), :ink)
  brush.solid(box(-20, -31, 22, 20), :sand, strength: 0.4)
  brush.solid(box(7, -31, 13, 10), :ochre)
  brush.lines("M 11 -31 L 11 -21 M 16 -31 L 16 -21 M -15 -26 L -3 -26", width: 1.3)
}

fn bookcase(edit brush: Brush) {
  bindings: List<Pigment> = [:madder, :sap, :ochre, :cerulean, :paper]
  brush.solid(box(-25, -59, 50, 59), :sienna)
  brush.solid(box(-28, -62, 56, 4), :umber)
  for shelf in 0..3 {
    y = -4.0 - 18.0 * F64(shelf)
    brush.solid(box(-21, y - 15.0, 42, 15), :umber, strength: 1.3, outline: 0.6)
    for book in 0..8 - shelf % 2 {
      height = brush.between(9, 14)
      brush.solid(
        box(F64(book) * 5.0 - 20.0, y - height, 5, height),
        bindings[(book + 2 * shelf) % 5],
        outline: 0.5,
      )
    }
  }
}

fn clock(edit brush: Brush) {
  brush.solids(
    "M -13 0 L -13 -12 -9 -14 -9 -37 -13 -39 -13 -57 Q 0 -70 13 -57 L 13 -39 9 -37 9 -14 13 -12 13 0 Z",
    :sienna,
    strength: 1,
  )
  brush.solid(oval(0, -50, 9, 9), :paper)
  brush.solid(box(-5, -35, 10, 21), :sand, strength: 0.4, outline: 0.6)
  brush.lines("M -4 -54 L 0 -50 5 -55 M 0 -35 L 1 -20 M -9 -9 L 9 -9 9 -3 -9 -3 Z")
  brush.solid(oval(1, -20, 3, 3), :ochre, outline: 0.6)
}

fn aquarium(edit brush: Brush) {
  brush.lines("M -22 -16 Q -15 -8 -25 0 M 22 -16 Q 15 -8 25 0 M -19 -7 L 19 -7", width: 2)
  brush.solid(box(-28, -50, 56, 33), :cerulean, strength: 0.2)
  brush.wash(box(-27, -44, 54, 26), :cerulean)
  brush.lines(
    "M -21 -18 Q -26 -28 -20 -39 M -18 -18 Q -14 -26 -17 -33 M 22 -18 Q 18 -26 23 -34",
    width: 2,
    pigment: :sap,
  )
  for (x, y) in [(-5.0, -36.0), (9.0, -26.0)] {
    brush.at(
      x,
      y,
      (edit it) => it.solids(
        "M 8 0 Q 1 -8 -5 0 L -9 4 -9 -4 -5 0 Q 1 8 8 0",
        :ochre,
        strength: 1.3,
      ),
    )
  }

  for y in [-52.0, -19.0] { brush.solid(box(-30, y, 60, 4), :umber) }
}

fn armchair(edit brush: Brush) {
  brush.lines("M -19 -8 L -21 0 M 19 -8 L 21 0", width: 3.5, pigment: :umber)
  brush.solids(
    "M -19 -20 L -22 -46 Q 0 -64 22 -46 L 19 -20 Z M -22 -7 L -22 -17 22 -17 22 -7 Z",
    :madder,
    strength: 0.75,
  )
  brush.solids("M -18 -16 L -18 -23 Q 0 -26 18 -23 L 18 -16 Z", :rose, strength: 1)
  brush.solids(
    "M -25 -7 L -25 -26 Q -33 -35 -23 -36 Q -16 -36 -17 -26 L -17 -7 Z M 25 -7 L 25 -26 Q 33 -35 23 -36 Q 16 -36 17 -26 L 17 -7 Z",
    :madder,
  )
  brush.solids("M -10 -54 Q 0 -57 10 -54 L 0 -42 Z", :paper)
  for x in [-9.0, 0.0, 9.0] { brush.ink(oval(x, -35, 0.8, 0.8)) }
}

fn lemon_tree(edit brush: Brush) {
  brush.lines("M 0 -16 Q -3 -26 1 -38", width: 3, pigment: :umber)
  brush.solids("M -9 0 L -12 -15 12 -15 9 0 Z M -14 -15 L -14 -19 14 -19 14 -15 Z", :sienna)
  brush.solids(
    "M -16 -34 Q -28 -42 -17 -51 Q -14 -64 -2 -60 Q 12 -67 17 -53 Q 29 -45 18 -35 Q 12 -26 2 -31 Q -9 -25 -16 -34",
    :sap,
  )
  for (x, y) in [(-12.0, -41.0), (-4.0, -53.0), (11.0, -48.0), (4.0, -37.0)] {
    brush.solid(oval(x, y, 3.2, 4.2), :lamplight, strength: 1.3, outline: 0.6)
  }
}

fn bicycle(edit brush: Brush) {
  for x in [-22.0, 22.0] {
    rim = oval(x, -15, 14, 14)
    brush.solid(rim, :paper, outline: 2.2)
    for i in 0..12 by 2 { brush.ink([rim[i], rim[i + 12]], width: 0.35) }
  }

  brush.lines(
    "M -22 -15 L -10 -36 15 -37 -3 -14 Z M -3 -14 L -12 -41 M 22 -15 L 13 -45",
    width: 2.8,
    pigment: :madder,
  )
  brush.lines("M -18 -43 L -7 -42 M 13 -45 Q 10 -50 3 -47 M -5 -9 L 1 -9", width: 2.6)
  brush.solids("M 17 -45 L 32 -45 30 -34 19 -34 Z", :sand)
  brush.hatch(box(19, -45, 11, 11), spacing: 2.5)
}

fn telescope(edit brush: Brush) {
  brush.lines("M -18 0 L 0 -36 18 0 M 0 -36 L 2 0", width: 2.8, pigment: :umber)
  brush.solids("M -30 -28 L -32 -32 -18 -39 -16 -33 Z M -19 -30 L -22 -38 20 -58 25 -47 Z", :ochre)
  brush.solids("M 17 -58 L 27 -63 33 -49 23 -45 Z M -8 -34 L -12 -43 2 -50 6 -39 Z", :indigo)
  brush.solid(oval(0, -35, 3.4, 3.4), :ochre)
}

fn cello(edit brush: Brush) {
  brush.solids(
    "M 0 -4 Q -20 -4 -15 -20 Q -7 -24 -12 -30 Q -15 -42 0 -42 Q 15 -42 12 -30 Q 7 -24 15 -20 Q 20 -4 0 -4",
    :sienna,
    strength: 1.1,
  )
  brush.lines("M 0 -58 L 0 -24 M 0 -13 L 0 -6", width: 3.4)
  brush.lines(
    "M 0 -24 L 0 0 M -4 -17 L 4 -17 M -8 -13 Q -4 -18 -6 -24 M 8 -13 Q 4 -18 6 -24 M -5 -56 L 5 -55 M 22 -2 L 13 -54"
  )
  brush.solid(oval(0, -61, 3, 3), :sienna)
}

fn gramophone(edit brush: Brush) {
  brush.solid(box(-20, -15, 36, 15), :sienna)
  brush.lines("M -15 -17 L 13 -17 M 16 -8 L 22 -8 22 -3 27 -3", width: 1.8)
  brush.solids(
    "M -18 -16 Q -27 -34 -10 -43 Q 0 -49 4 -60 L 22 -30 Q 6 -37 -6 -35 Q -19 -31 -14 -16",
    :ochre,
  )
  brush.solids(
    "M 4 -61 Q 18 -66 25 -48 Q 31 -31 21 -28 Q 11 -29 5 -43 Q 0 -56 4 -61",
    :madder,
    strength: 0.7,
  )
  brush.lines("M 8 -61 L 9 -44 20 -57 M 27 -42 L 9 -44 22 -30", width: 0.5)
}

fn rocking_horse(edit brush: Brush) {
  brush.solids(
    "M -18 -35 Q -32 -38 -29 -19 Q -24 -28 -18 -30 M 5 -37 Q 6 -56 19 -56 L 12 -37",
    :umber,
  )
  brush.solids(
    "M -22 -6 L -17 -25 Q -23 -38 -10 -38 L 8 -38 16 -53 18 -59 21 -53 31 -44 28 -40 20 -43 16 -26 22 -6 17 -5 9 -23 -9 -23 -17 -5 Z",
    :slate,
    strength: 0.2,
  )
  brush.solids(
    "M -8 -39 L 5 -39 Q 5 -27 -2 -27 Q -8 -27 -8 -39 M -33 -13 Q 0 4 33 -13 L 34 -9 Q 0 9 -34 -9 Z",
    :madder,
  )
  brush.ink(oval(21, -49, 0.7, 0.7), width: 1.4)
}

fn birdcage(edit brush: Brush) {
  brush.solids(
    "M -18 -5 L -18 -34 Q -17 -54 0 -55 Q 17 -54 18 -34 L 18 -5 Z",
    :cerulean,
    strength: 0.2,
  )
  brush.solids(
    "M -13 -17 L -3 -29 Q -1 -39 6 -35 L 11 -32 7 -30 Q 8 -19 -4 -21 Z",
    :lamplight,
    strength: 1.4,
  )
  brush.lines(
    "M -11 -5 L -11 -34 Q -10 -51 0 -55 Q 10 -51 11 -34 L 11 -5 M -4 -5 Q -5 -46 0 -55 Q 5 -46 4 -5 M -18 -38 L 18 -38 M -18 -18 L 18 -18",
    width: 0.6,
  )
  brush.solid(box(-21, -6, 42, 6), :verdigris)
  brush.ink(oval(0, -59, 4, 4), width: 1.3)
}

fn crib(edit brush: Brush) {
  brush.solid(box(-26, -36, 52, 25), :paper)
  brush.solids("M -25 -12 L -25 -21 Q 0 -27 25 -20 L 25 -12 Z", :cerulean, strength: 0.6)
  for x in -19..22 by 6 {
    brush.ink(line(F64(x), -36, F64(x), -12), width: 1.5, pigment: :sienna)
  }

  for y in [-38.0, -13.0] { brush.solid(box(-26, y, 52, 3.5), :sand, outline: 0.7) }
  for x in [-27.0, 27.0] {
    brush.solid(box(x - 2.0, -44, 4, 44), :sand)
    brush.solid(oval(x, -46, 3, 3), :sand)
  }

  brush.solids("M 3 -39 L 19 -39 20 -21 11 -23 4 -20 Z", :rose)
}
