// Draws the windows of the people who are moving in, and lights each one as its thing gets home.
import browser
import ../rules/building { Place }
import ../rules/game { Game }
import ../rules/plate { Likeness, Plate }
import ./brush { Brush }
import ./cargo { indoor_size, indoor_x }
import ./facade { front_door, window_path }
import ./lamps { Lamps }
import ./layout { sill_point }
import ./pigments { Pigment }
import ./quick { fill, stroke }
import ./shapes { Point, Rect, ease, oval }
import ./sheet { Sheet }

const hat = "M -10 -25 L -6 -27 Q 0 -38 6 -27 L 10 -25 Z"
const bun = "M -7 -22 Q -8 -29 -3 -30 Q 0 -39 3 -30 Q 8 -29 7 -22 Q 0 -30 -7 -22"
const bob = "M -8 -16 Q -10 -31 0 -31 Q 10 -31 8 -16 L 5 -25 -5 -26 Z"
const curls = "M -7 -21 Q -12 -27 -6 -29 Q -4 -35 0 -32 Q 4 -35 6 -29 Q 12 -27 7 -21 Q 0 -31 -7 -21"

type Sitter { coat: Pigment, complexion: F64, crown: Text, crown_color: Pigment }

table sitter_for(likeness: Likeness) -> Sitter {
  :hat       => Sitter { coat: :madder, complexion: 0.3, crown: hat, crown_color: :umber }
  :cap       => Sitter { coat: :cerulean, complexion: 0.7, crown: hat, crown_color: :paper }
  :bob       => Sitter { coat: :ochre, complexion: 0.4, crown: bob, crown_color: :ink }
  :curls     => Sitter { coat: :lamplight, complexion: 1.2, crown: curls, crown_color: :ink }
  :red_bun   => Sitter { coat: :rose, complexion: 0.3, crown: bun, crown_color: :sienna }
  :white_bun => Sitter { coat: :sap, complexion: 1.0, crown: bun, crown_color: :paper }
}

pub type Homes { waiting: Sheet, lit: Sheet, owners: List<Sheet> }

pub fn Homes.new(sharpness: F64) -> Homes {
  area = Rect(-80, -116, 160, 160)

  Homes {
    waiting: Sheet(area, sharpness, (edit it) => it.solids(window_path, :indigo, strength: 0.75)),
    lit: Sheet(area, sharpness, paint_lit_window),
    owners: Likeness.all.map(
      likeness => Sheet(
        Rect(-14, -36, 28, 38),
        sharpness,
        (edit it) => paint_owner(edit it, sitter_for(likeness)),
      )
    ),
  }
}

fn paint_lit_window(edit brush: Brush) {
  brush.bloom(Point(0, -36), 78, :lamplight, 0.75)
  brush.solids(window_path, :lamplight, strength: 1.1)
  brush.bloom(Point(0, -44), 24, :paper, 0.9)
  brush.washes(
    "M -24 -56 L -12 -69 Q -13 -40 -24 -26 Z M 24 -56 L 12 -69 Q 13 -40 24 -26 Z",
    :madder,
    strength: 0.4,
  )
  brush.lines("M 0 -72 L 0 -61 -6 -54 6 -54 0 -61", width: 0.7)
}

fn paint_owner(edit brush: Brush, sitter: Sitter) {
  brush.solids("M -11 0 Q -11 -16 0 -16 Q 11 -16 11 0 Z", sitter.coat)
  brush.solid(oval(0, -22, 6.5, 7), :sienna, strength: sitter.complexion, outline: 0.8)
  brush.solids(sitter.crown, sitter.crown_color)
  brush.lines("M -2.5 -23 L -2.5 -21.5 M 2.5 -23 L 2.5 -21.5 M -2 -19 Q 0 -17 2 -19")
}

pub fn Homes.draw(
  self,
  pen: CanvasRenderingContext2D,
  game: Game,
  lamps: Lamps,
  pictures: [Sheet],
  age: F64,
) {
  for i, errand in game.plate.errands {
    @light_next_rooms(pen, game.plate, errand.home, lamps.glows[i])
  }

  for i, errand in game.plate.errands {
    sill = sill_point(errand.home)
    @waiting.stamp(pen, x: sill.x, y: sill.y)
    @lit.stamp(pen, x: sill.x, y: sill.y, opacity: ease(lamps.glows[i], to: 0.3))
    if game.is_home[i] {
      pictures[i].stamp(pen, x: sill.x + indoor_x, y: sill.y, size: indoor_size)
    }

    if game.carried == i { draw_wave(pen, sill, age) }

    // An owner steps aside for their thing, and far enough to look past a scaffold's brace.
    aside = 18.0 * ease(lamps.glows[i], to: 0.15)
    @owners[Int(errand.likeness)].stamp(pen, x: sill.x - aside, y: sill.y, size: 1.25)
  }
}

// Once their thing is in, people go round turning on their other lamps.
fn Homes.light_next_rooms(
  self,
  pen: CanvasRenderingContext2D,
  plate: Plate,
  home: Place,
  glow: F64,
) {
  for step in [-2, -1, 1, 2] {
    room = Place { ..home, bay: home.bay + step }
    if room == front_door or not (0 <= room.bay < plate.building.bays()) { continue }
    delay = 0.35 * F64(step.abs())
    sill = sill_point(room)
    @lit.stamp(pen, x: sill.x, y: sill.y, opacity: 0.9 * ease(glow, from: delay, to: delay + 0.3))
  }
}

fn draw_wave(pen: CanvasRenderingContext2D, sill: Point, age: F64) {
  hand = sill.moved(17.0 + 4.0 * (age * 8.0).sin(), -38)
  stroke(pen, [sill.moved(8, -12), sill.moved(18, -22), hand], width: 3.4, pigment: :sand)
  fill(pen, [hand, hand.moved(-13, -6), hand.moved(-8, -17), hand.moved(3, -12)], :paper)
}
