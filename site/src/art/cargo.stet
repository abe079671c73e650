// Draws the things that aren't home yet, whether they're waiting or on the hook.
import browser
import ../rules/game { Catch }
import ../rules/plate { Plate }
import ../rules/play { Play }
import ./belongings
import ./brush { Brush }
import ./layout { ledge_point, sill_point }
import ./pose { Pose }
import ./quick { stroke }
import ./shapes { Point, Rect, ease, mix }
import ./sheet { Sheet }
import ./specimen { raised_hook }

// A thing looks smaller once it's inside a room, where it stands to one side of its owner.
pub const indoor_size = 0.52
pub const indoor_x = 10.0
const hook_length = 23.0
const sling_length = 60.0

// There's a picture for each of the plate's errands.
pub type Cargo { pub readonly pictures: List<Sheet>, dust_sheet: Sheet }

pub fn Cargo.new(plate: Plate, sharpness: F64) -> Cargo {
  area = Rect(-44, -70, 88, 74)
  Cargo {
    pictures: plate.errands.map(
      errand => Sheet(area, sharpness, (edit it) => belongings.paint(edit it, errand.thing))
    ),
    dust_sheet: Sheet(area, sharpness, paint_dust_sheet),
  }
}

fn paint_dust_sheet(edit brush: Brush) {
  brush.solids(
    "M -38 0 Q -31 -20 -30 -46 Q -25 -56 -16 -48 Q 2 -60 18 -48 Q 27 -55 31 -44 Q 31 -18 39 0 Q 20 -5 8 0 Q -14 -5 -38 0",
    :stone,
    strength: 0.2,
  )
  brush.washes(
    "M 18 -46 L 29 -44 37 -1 22 -3 Z M -17 -44 L -12 -3 -22 -3 Z",
    :violet,
    strength: 0.25,
  )
  brush.lines("M -17 -45 Q -21 -20 -22 -4 M 2 -48 Q 0 -22 6 -3 M 18 -46 Q 18 -20 22 -4", width: 0.5)
  brush.lines(
    "M -32 -24 Q 0 -17 33 -24 M 2 -20 L -4 -10 M 2 -20 L 9 -11",
    width: 1.3,
    pigment: :sienna,
  )
}

// How far the hook has gone toward what it's being lowered to, from 0 to 1.
fn depth(play: Play) -> F64 {
  match play.activity {
    :lowering(_) => ease(play.progress())
    :lingering(_) => 1.0
    :raising(_) => 1.0 - ease(play.progress())
    else => 0.0
  }
}

pub fn hook_point(play: Play, pose: Pose) -> Point {
  raised = raised_hook(pose)
  match play.activity {
    :lowering(outcome) | :lingering(outcome) | :raising(outcome) =>
      raised.toward(lowest_point(outcome, play.game.plate, raised), depth(play))
    else => raised
  }
}

fn lowest_point(outcome: Catch, plate: Plate, raised: Point) -> Point {
  match outcome {
    :lifted(errand) =>
      ledge_point(plate.errands[errand].start).moved(0, -hook_length - sling_length)
    :delivered(errand) => sill_point(plate.errands[errand].home)
      .moved(indoor_x, -hook_length - sling_length * indoor_size)
    :favor(_) | :nothing => raised.moved(0, 20)
  }
}

pub fn Cargo.draw_waiting(
  self,
  pen: CanvasRenderingContext2D,
  play: Play,
  hook: Point,
  umbrella: Sheet,
) {
  for i, errand in play.game.plate.errands {
    if play.game.is_home[i] or play.game.carried == i { continue }
    var base = ledge_point(errand.start)
    if play.activity == :lowering(:favor(i)) {
      base = base.toward(hook.moved(0, hook_length + sling_length), depth(play))
      umbrella.stamp(pen, x: base.x, y: base.y - 40.0, size: 0.8)
    }

    picture = if play.game.is_sheeted(i) { @dust_sheet } else { @pictures[i] }
    picture.stamp(pen, x: base.x, y: base.y)
  }
}

pub fn Cargo.draw_carried(
  self,
  pen: CanvasRenderingContext2D,
  play: Play,
  pose: Pose,
  hook: Point,
) {
  errand = play.game.carried else return
  size = if play.activity is :lowering(:delivered(_)) {
    mix(1, indoor_size, depth(play))
  } else {
    1.0
  }

  pen.save()
  pen.translate(hook.x, hook.y + hook_length)
  pen.rotate(-0.025 * pose.swing)
  pen.scale(size, size)
  stroke(pen, [Point(-12, 36), Point(0, 0), Point(12, 36)], width: 1.2, pigment: :umber)
  @pictures[errand].stamp(pen, y: sling_length)
  pen.restore()
}
