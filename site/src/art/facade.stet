// Paints a building. Its walls are kept pale, so that the ledges and the crane stand out.
import ../rules/book { Chapter }
import ../rules/building { Building, Place }
import ../rules/plate { Plate }
import ./brush { Brush }
import ./layout { bay_width, sill_point, wall_area }
import ./ledges
import ./pigments { Pigment }
import ./quick { fill }
import ./shapes { Point, Rect, box, line, oval, parse_path }

pub const window_path = "M -25 0 L -25 -54 Q -24 -72 0 -72 Q 24 -72 25 -54 L 25 0 Z"

fn wall_pigments(chapter: Chapter) -> List<Pigment> {
  match chapter {
    :cottage => [:rose]
    :terrace => [:sienna, :rose]
    :seaside => [:cerulean, :rose, :verdigris]
    :townhouse => [:violet, :sap, :madder]
    :warehouse => [:sienna]
    :observatory => [:slate]
  }
}

pub fn paint(edit brush: Brush, chapter: Chapter) {
  plate = chapter.plate()
  wall = wall_area(plate.building)
  pigments = wall_pigments(chapter)
  width = wall.width / F64(pigments.size)
  for i, pigment in pigments {
    house = Rect { ..wall, x: F64(i) * width, width }
    brush.at(
      house.x + width / 2.0,
      wall.y,
      (edit it) => paint_roof(edit it, chapter, width / 2.0, pigment),
    )
    paint_wall(edit brush, house, pigment)
  }

  paint_ivy(edit brush, Point(6, 0), min(wall.height * 0.7, 520.0))
  paint_ivy(edit brush, Point(wall.width - 4.0, 0), 150)
  paint_windows(edit brush, plate)
  ledges.paint(edit brush, plate.building)
}

fn paint_wall(edit brush: Brush, wall: Rect, pigment: Pigment) {
  outline = box(wall.x, wall.y, wall.width, wall.height)
  fill(brush.pen, outline, :paper)
  brush.wash(outline, :sand, strength: 0.12, bleed: 4)
  brush.wash(
    outline,
    pigment,
    strength: if pigment is :rose | :cerulean { 0.22 } else { 0.15 },
    bleed: 5,
  )
  brush.puddles(wall, pigment)
  for _ in 0..(wall.width * wall.height / 5000.0).to_int_clamped() {
    x = wall.x + brush.between(0, wall.width - 50.0)
    y = wall.y + brush.between(0, wall.height - 24.0)
    paint_bricks(edit brush, Point(x, y), pigment)
  }

  brush.hatch(box(wall.x + wall.width - 9.0, wall.y, 9, wall.height), spacing: 5, opacity: 0.35)
  brush.ink(outline, width: 1.1, opacity: 0.75)
}

// A painter draws a few bricks, and lets them stand for the rest.
fn paint_bricks(edit brush: Brush, corner: Point, pigment: Pigment) {
  for (dx, dy) in [(0.0, 0.0), (17.0, 0.0), (8.0, 7.5), (25.0, 7.5), (17.0, 15.0)] {
    if brush.chance(0.3) { continue }
    brick = box(corner.x + dx, corner.y + dy, 15, 6)
    opacity = brush.between(0.08, 0.26)
    fill(brush.pen, brick, pigment, opacity: opacity)
    brush.ink(brick[1..4], width: 0.5, opacity: 0.3)
  }
}

fn paint_ivy(edit brush: Brush, root: Point, height: F64) {
  for _ in 0..(height / 1.6).to_int_clamped() {
    share = brush.between(0, 1)
    spread = 20.0 * (1.1 - share)
    x = root.x + 9.0 * (share * 11.0).sin() + brush.between(-spread, spread)
    leaf = oval(x, root.y - share * height, 3.8, 2.8)
    pigment: Pigment = if brush.chance(0.7) { :sap } else { :verdigris }
    fill(brush.pen, leaf, pigment, opacity: 0.5)
    brush.ink(leaf[..12], width: 0.5, opacity: 0.5)
  }
}

fn paint_windows(edit brush: Brush, plate: Plate) {
  for floor in 1..=plate.building.roof() {
    for bay in 0..plate.building.bays() {
      place = Place { floor, bay }
      sill = sill_point(place)
      brush.at(sill.x, sill.y, (edit it) => {
        if place == front_door { paint_door(edit it) } else { paint_window(edit it) }
      })
    }
  }
}

pub const front_door = Place { floor: 1, bay: 5 }

fn paint_door(edit brush: Brush) {
  brush.solids("M -31 68 L -31 -22 Q -30 -52 0 -52 Q 30 -52 31 -22 L 31 68 Z", :sand, strength: 0.4)
  brush.solids("M -23 -22 Q -22 -44 0 -44 Q 22 -44 23 -22 Z", :cerulean, strength: 0.4)
  brush.solid(box(-23, -18, 46, 82), :verdigris, strength: 0.6)
  brush.lines("M -15 -37 L 0 -22 15 -37 M 0 -44 L 0 -22", width: 0.6)
  for x in [-17.0, 3.0] {
    for y in [-11.0, 28.0] { brush.ink(box(x, y, 14, 29), width: 0.5) }
  }

  brush.solid(oval(0, 23, 2.2, 2.2), :ochre)
}

fn paint_window(edit brush: Brush) {
  glass = parse_path(window_path)[0]
  fill(brush.pen, glass, :paper, opacity: 0.8)
  brush.wash(glass, :slate, strength: 0.3)
  brush.washes(
    "M -25 0 L -25 -54 Q -24 -72 0 -72 Q 24 -72 25 -54 Q -16 -76 -18 -44 L -18 0 Z",
    :indigo,
    strength: 0.16,
  )
  for bar in parse_path("M 0 0 L 0 -72 M -25 -26 L 25 -26 M -25 -50 L 25 -50") {
    brush.ink(bar, width: 2, pigment: :paper)
  }

  brush.ink(glass, width: 0.8, opacity: 0.55)
  for stone in [box(-29, 0, 58, 4), parse_path("M -4 -71 L -6 -80 6 -80 4 -71 Z")[0]] {
    fill(brush.pen, stone, :paper, opacity: 0.8)
    brush.ink(stone, width: 0.6, opacity: 0.55)
  }

  brush.wash(box(-26, 4, 56, 5), :violet, strength: 0.2)
  if brush.chance(0.25) { paint_shutters(edit brush) }
}

fn paint_shutters(edit brush: Brush) {
  for x in [-39.0, 27.0] {
    brush.wash(box(x, -58, 12, 57), :sap, strength: 0.3)
    brush.ink(box(x, -58, 12, 57), width: 0.6, opacity: 0.5)
    for y in 6..56 by 5 {
      brush.ink(line(x + 2.0, -F64(y), x + 10.0, -F64(y)), width: 0.4, opacity: 0.4)
    }
  }
}

// The origin is at the middle of the roof, which reaches `half` to either side.
fn paint_roof(edit brush: Brush, chapter: Chapter, half: F64, wall: Pigment) {
  for x in [50.0 - half, half - 60.0] { brush.at(x, -40, paint_chimney) }
  tiles: Pigment = if chapter is :cottage | :townhouse { :sienna } else { :slate }
  brush.solids("M {-half} 0 L {26.0 - half} -62 {half - 26.0} -62 {half} 0 Z", tiles, strength: 0.4)
  for _ in 0..(half / 2.0).to_int_clamped() {
    x = brush.between(26.0 - half, half - 40.0)
    y = -9.0 * brush.between(1, 6.4).round()
    brush.ink(oval(x, y, 5, 4)[..13], width: 0.5, opacity: 0.45)
  }

  match chapter {
    :cottage | :terrace => paint_gable(edit brush, "M -56 0 L 0 -84 56 0 Z", wall)
    :seaside => paint_gable(
      edit brush,
      "M -64 0 Q -62 -36 -34 -40 Q -32 -84 0 -86 Q 32 -84 34 -40 Q 62 -36 64 0 Z",
      wall,
    )
    :townhouse => paint_gable(
      edit brush,
      "M -72 0 L -72 -36 -46 -36 -45 -72 -18 -72 -16 -108 24 -106 23 -70 49 -70 48 -35 73 -35 72 0 Z",
      wall,
    )
    :warehouse => paint_gable(edit brush, "M -190 0 L 0 -104 190 0 Z", wall)
    :observatory => paint_dome(edit brush)
  }
}

fn paint_chimney(edit brush: Brush) {
  brush.solids(
    "M -11 -48 L -10 -63 -3 -63 -2 -48 Z M 3 -48 L 4 -60 11 -60 12 -48 Z",
    :sienna,
    strength: 0.6,
  )
  brush.solids(
    "M -15 0 L -15 -44 15 -44 15 0 Z M -18 -44 L -18 -50 18 -50 18 -44 Z",
    :rose,
    strength: 0.5,
  )
  brush.hatch(box(6, -44, 9, 44))
}

fn paint_gable(edit brush: Brush, path: Str, wall: Pigment) {
  brush.solids(path, wall, strength: 0.3)
  brush.solid(oval(0, -42, 11, 11), :slate, strength: 0.35, outline: 0.7)
  brush.lines("M -11 -42 L 11 -42 M 0 -53 L 0 -31", width: 0.5)
}

fn paint_dome(edit brush: Brush) {
  brush.solids("M 40 -130 L 112 -200 126 -184 54 -116 Z", :sand)
  brush.solids("M -130 -40 Q -124 -166 0 -170 Q 124 -166 130 -40 Z", :verdigris, strength: 0.55)
  brush.lines(
    "M -88 -40 Q -80 -156 0 -170 Q -34 -140 -36 -40 M 88 -40 Q 80 -156 0 -170 Q 34 -140 36 -40 M 0 -170 L 0 -194",
    width: 0.6,
  )
  brush.solid(box(-136, -42, 272, 42), :stone, strength: 0.35)
}
