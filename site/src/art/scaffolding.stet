// Paints what the crane can snag on. A part's origin is at the left end of its bay's floor.
import browser
import ../rules/building { Building }
import ./brush { Brush }
import ./layout { bay_width, floor_y }
import ./shapes { Rect, box }
import ./sheet { Sheet }

// The timber is drawn on each frame, so that it stays in front of the windows as they light.
pub type Scaffolding { standing: Sheet, hanging: Sheet }

pub fn Scaffolding.new(sharpness: F64) -> Scaffolding {
  area = Rect(-12, -172, 110, 176)
  Scaffolding {
    standing: Sheet(area, sharpness, (edit it) => paint_timber(edit it, 168)),
    hanging: Sheet(area, sharpness, (edit it) => paint_timber(edit it, 124)),
  }
}

pub fn Scaffolding.draw(self, pen: CanvasRenderingContext2D, building: Building) {
  for number, floor in building.floors {
    for bay in floor.scaffolds {
      // Over a gap, it has no legs and is fixed to the wall.
      timber = if floor.ledges[bay] == :gap { @hanging } else { @standing }
      timber.stamp(pen, x: F64(bay) * bay_width, y: floor_y(number))
    }
  }
}

// The netting is painted with the wall, so that it doesn't veil an owner.
pub fn paint_netting(edit brush: Brush) {
  netting = box(5, -158, 80, 100)
  brush.wash(netting, :verdigris, strength: 0.55, bleed: 4)
  brush.hatch(netting, spacing: 6, opacity: 0.4)
}

fn paint_timber(edit brush: Brush, pole_length: F64) {
  brush.lines("M 5 -156 L 85 -60 M 85 -156 L 5 -60", width: 2.2, pigment: :umber)
  for y in [-160.0, -112.0, -62.0] { brush.solid(box(-3, y, 96, 5), :sienna) }
  for x in [2.0, 83.0] {
    brush.solid(box(x, -168, 5, pole_length), :umber)
    for y in [-160.0, -112.0, -62.0] {
      brush.at(x, y, (edit it) => it.lines("M -1 -1 L 6 6 M 6 -1 L -1 6", width: 1.4))
    }
  }

  brush.solids("M 3 -110 Q -8 -104 -9 -88 L -3 -93 1 -86 Q 0 -100 3 -110", :madder, strength: 1)
}
