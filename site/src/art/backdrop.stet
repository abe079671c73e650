// Paints the sky and the street, which fade into bare paper as a vignette does.
import math { tau }
import ../rules/building { Building }
import ./brush { Brush, letter }
import ./layout { plate_area, wall_area }
import ./pigments { Pigment }
import ./quick { fill }
import ./shapes { Point, Rect, box, line, oval }

pub fn paint_day(edit brush: Brush, building: Building) {
  area = plate_area(building)
  paint_sky(edit brush, area, :cerulean, 0.1)
  for i in 0..building.floors.size {
    x = if i % 2 == 0 { area.x + 150.0 } else { area.x + area.width - 190.0 }
    (cloud_x, y) = (x + brush.between(-30, 30), area.y + 150.0 + F64(i) * 130.0)
    brush.at(cloud_x, y, paint_cloud)
  }

  paint_skyline(edit brush, area)
}

// The evening is glazed over the day, a little more for each thing that gets home.
pub fn paint_evening(edit brush: Brush, building: Building) {
  area = plate_area(building)
  paint_sky(edit brush, area, :indigo, 0.36)
  for _ in 0..(area.height / 4.0).to_int_clamped() {
    (across, down, size) =
      (brush.between(0.08, 0.92), brush.between(0.06, 0.7), brush.between(0.6, 1.7))
    star = area.at(across, down)
    fill(brush.pen, oval(star.x, star.y, size, size), :paper, opacity: 0.85)
  }

  brush.at(area.x + area.width - 220.0, area.y + 160.0, (edit it) => {
    it.bloom(Point(0, 0), 80, :paper, 0.35)
    it.solids(
      "M 0 -26 Q 26 -22 26 2 Q 22 28 -6 26 Q -18 24 -22 16 Q 10 22 12 -4 Q 12 -18 0 -26",
      :lamplight,
      strength: 0.4,
    )
  })
}

fn paint_sky(edit brush: Brush, area: Rect, pigment: Pigment, strength: F64) {
  for inset in [34.0, 52.0, 80.0] {
    (left, right, top) = (area.x + inset, area.x + area.width - inset, area.y + inset * 0.7)
    outline: List<Point> = [
      Point(left + 30.0, 0),
      Point(left, -120),
      Point(left, top + 190.0),
      Point(left + 50.0, top + 60.0),
      Point(left + 190.0, top),
      Point(right - 210.0, top),
      Point(right - 60.0, top + 50.0),
      Point(right, top + 170.0),
      Point(right, -120),
      Point(right - 30.0, 0),
    ]
    brush.wash(outline, pigment, strength: strength, bleed: 22)
  }

  brush.puddles(
    Rect(area.x + 70.0, area.y + 70.0, area.width - 140.0, area.height - 200.0),
    pigment,
  )
  for i in 2..=10 {
    glow = Point(area.x + area.width * F64(i) / 12.0, -110)
    brush.bloom(glow, 170, if i % 2 == 0 { :lamplight } else { :rose }, 0.25)
  }
}

fn paint_cloud(edit brush: Brush) {
  for (x, y, radius) in [
    (-46.0, 4.0, 26.0), (-12.0, -10.0, 36.0), (28.0, -2.0, 30.0), (58.0, 6.0, 22.0),
  ] {
    brush.wash(oval(x, y, radius, radius * 0.55), :paper, strength: 0.9, bleed: 7)
  }

  brush.wash(oval(6, 14, 64, 5), :violet, strength: 0.12, bleed: 5)
  brush.lines("M 20 44 Q 25 38 29 44 Q 33 37 39 41 M 46 58 Q 50 53 53 58 Q 56 52 61 56", width: 0.7)
}

fn paint_skyline(edit brush: Brush, area: Rect) {
  var x = area.x + 60.0
  while x < area.x + area.width - 120.0 {
    (width, height, peak) = (brush.between(34, 62), brush.between(70, 170), brush.between(4, 44))
    house: List<Point> = [
      Point(x, 0),
      Point(x, -height),
      Point(x + width / 2.0, -height - peak),
      Point(x + width, -height),
      Point(x + width, 0),
    ]
    brush.wash(house, :violet, strength: 0.2, bleed: 2.5)
    for y in [14.0, 36.0] {
      for across in [0.25, 0.6] {
        fill(brush.pen, box(x + width * across, y - height, 5, 9), :paper, opacity: 0.6)
      }
    }

    x += width * 0.85
  }
}

pub fn paint_street(edit brush: Brush, building: Building) {
  width = wall_area(building).width
  brush.wash(oval(width / 2.0 + 20.0, 22, width / 2.0 + 270.0, 26), :sand, strength: 0.5, bleed: 8)
  fill(brush.pen, box(-235, 0, width + 510.0, 13), :paper)
  brush.wash(box(-240, 0, width + 520.0, 13), :stone, strength: 0.8, bleed: 3)
  brush.ink(line(-250, 0, width + 290.0, 0), width: 1.8)
  brush.ink(line(-220, 13, width + 260.0, 13), width: 0.7)
  for _ in 0..110 {
    (x, y) = (brush.between(-150, width + 190.0), brush.between(19, 38))
    brush.ink(oval(x, y, 7, 2.6)[..16], width: 0.55, opacity: 0.45)
  }

  brush.at(-170, 0, paint_tree)
  brush.at(width + 70.0, 0, paint_van)
}

fn paint_tree(edit brush: Brush) {
  brush.solids(
    "M -8 0 Q -2 -60 -6 -100 L -24 -150 -1 -112 4 -170 6 -110 26 -146 8 -96 Q 4 -50 10 0 Z",
    :umber,
    strength: 0.6,
  )
  for _ in 0..34 {
    (angle, reach, size) = (brush.between(0, tau), brush.between(0.3, 1), brush.between(14, 25))
    leaves = oval(48.0 * reach * angle.cos(), 64.0 * reach * angle.sin() - 184.0, size, size * 0.7)
    pigment: Pigment = if brush.chance(0.7) { :sap } else { :verdigris }
    brush.wash(leaves, pigment, strength: 0.3, bleed: 6)
    for leaf in leaves[3..7] {
      brush.ink(oval(leaf.x, leaf.y, 2.6, 2)[..13], width: 0.5, opacity: 0.5)
    }
  }
}

fn paint_van(edit brush: Brush) {
  brush.solids(
    "M 118 -16 L 118 -68 142 -68 150 -46 170 -42 Q 176 -36 174 -16 Z",
    :sap,
    strength: 0.6,
  )
  brush.solids("M 0 -16 L 0 -86 Q 60 -98 118 -86 L 118 -16 Z", :sap, strength: 0.6)
  brush.solids("M 124 -46 L 124 -63 139 -63 145 -46 Z", :cerulean, strength: 0.3)
  brush.solid(box(10, -74, 98, 36), :sand, strength: 0.2, outline: 0.6)
  letter(brush.pen, "STORK & SONS", Point(59, -58), "12px")
  letter(brush.pen, "Removals", Point(59, -44), "italic 12px")
  for x in [30.0, 144.0] {
    brush.solid(oval(x, -14, 14, 14), :ink)
    brush.solid(oval(x, -14, 7, 7), :madder, strength: 0.6)
  }
}
