// Paints what the crane can stand on, and what it can lean on.
import ../rules/building { Building, Floor }
import ./brush { Brush }
import ./layout { bay_width, floor_y }
import ./pigments { Pigment }
import ./scaffolding { paint_netting }
import ./shapes { box, line, oval }

pub fn paint(edit brush: Brush, building: Building) {
  for number, floor in building.floors {
    for bay in 0..floor.ledges.size {
      brush.at(F64(bay) * bay_width, floor_y(number), (edit it) => {
        if number > 0 { paint_ledge(edit it, floor, bay) }
        if floor.scaffolds.has(bay) { paint_netting(edit it) }
      })
    }

    if floor.ledges.first() == :stone { brush.at(-12, floor_y(number), paint_post) }
    if floor.ledges.last() == :stone {
      brush.at(F64(floor.ledges.size) * bay_width + 12.0, floor_y(number), paint_post)
    }
  }
}

// From here on, the origin is at the left end of a bay's floor.
fn paint_ledge(edit brush: Brush, floor: Floor, bay: Int) {
  match floor.ledges[bay] {
    :stone => paint_stone(edit brush)
    :awning => paint_awning(edit brush)
    :gap => {}
  }
}

fn paint_stone(edit brush: Brush) {
  brush.wash(box(2, 12, bay_width, 13), :violet, strength: 0.3, bleed: 3)
  brush.hatch(box(1, 12, bay_width - 2.0, 7))
  brush.solids(
    "M 4 12 L 14 12 Q 14 27 9 30 Q 4 27 4 12 M 76 12 L 86 12 Q 86 27 81 30 Q 76 27 76 12",
    :stone,
  )
  brush.solid(box(0, 0, bay_width, 13), :stone, strength: 1, outline: 1.2)
  brush.wash(box(0, 6, bay_width, 7), :umber, strength: 0.45)
  brush.ink(line(0, 0, bay_width, 0), width: 2)
  brush.ink(line(0, 5, bay_width, 5), width: 0.5)
}

fn paint_awning(edit brush: Brush) {
  brush.wash(box(3, 18, bay_width, 12), :violet, strength: 0.22, bleed: 3)
  for stripe in 0..6 {
    pigment: Pigment = if stripe % 2 == 0 { :madder } else { :paper }
    brush.at(15.0 * F64(stripe), 0, (edit it) => {
      it.solids("M 0 0 Q 7 2 15 0 L 15 17 Q 7.5 29 0 17 Z", pigment, strength: 0.7)
    })
  }
}

// A post stands just beyond each end of the building, and is what the crane leans on there.
fn paint_post(edit brush: Brush) {
  brush.solid(box(-12, 0, 24, 13), :stone, strength: 1, outline: 1.2)
  brush.solids("M -5 0 L -3 -8 -3 -40 3 -40 3 -8 5 0 Z", :indigo, strength: 0.8)
  brush.solid(oval(0, -44, 5, 5), :indigo, strength: 0.8)
}
