// Draws the crane in a pose, from its painted parts and a few live lines.
import browser
import math { pi }
import ./anatomy { arm_joint }
import ./brush { letter }
import ./layout { pace_width }
import ./pose { Pose, scale_angle, scale_ticks }
import ./quick { fill, stroke }
import ./shapes { Point, Rect, box, line, oval }
import ./sheet { Sheet }

pub type Specimen {
  mast: Sheet,
  top: Sheet,
  outer_arm: Sheet,
  body: Sheet,
  hook: Sheet,
  pub readonly umbrella: Sheet,
}

pub fn Specimen.new(sharpness: F64) -> Specimen {
  Specimen {
    mast: Sheet(Rect(-12, 0, 24, 272), sharpness, anatomy.paint_mast),
    top: Sheet(Rect(-124, -60, 264, 90), sharpness, (edit it) => {
      anatomy.paint_tail(edit it)
      anatomy.paint_inner_arm(edit it)
      anatomy.paint_head(edit it)
    }),
    outer_arm: Sheet(Rect(-4, -16, 156, 22), sharpness, anatomy.paint_outer_arm),
    body: Sheet(Rect(-38, -32, 68, 40), sharpness, anatomy.paint_body),
    hook: Sheet(Rect(-10, -4, 20, 32), sharpness, anatomy.paint_hook),
    umbrella: Sheet(Rect(-60, -72, 120, 74), sharpness, anatomy.paint_umbrella),
  }
}

fn trolley(pose: Pose) -> Point {
  along = pose.reach * pace_width
  offset = Point(along, 3.0 + pose.sag * max(along - arm_joint, 0.0)).turned(pose.tilt)
  pose.pivot().moved(offset.x, offset.y)
}

// Where the cable ends while the hook is up.
pub fn raised_hook(pose: Pose) -> Point { trolley(pose).moved(pose.swing, 9) }

pub fn Specimen.draw(self, pen: CanvasRenderingContext2D, pose: Pose, hook: Point) {
  pivot = pose.pivot()
  if pose.umbrella > 0.0 {
    @umbrella.stamp(pen, x: pivot.x - 3.0, y: pivot.y - 36.0, size: pose.umbrella)
  }

  for side in [-1.0, 1.0] { draw_leg(pen, pose, side) }
  @draw_mast(pen, pose)
  @body.stamp(pen, x: pose.feet.x, y: pose.hips().y, angle: 0.07 * pose.stride * gait(pose).sin())
  @draw_top(pen, pose)
  @draw_hook(pen, trolley(pose), hook)
  draw_sigh(pen, pose)
}

// The legs keep time with the ground that's covered, so that the feet don't skate.
fn gait(pose: Pose) -> F64 { pose.feet.x * pi / pace_width }

fn draw_leg(pen: CanvasRenderingContext2D, pose: Pose, side: F64) {
  lift = 6.0 * pose.stride * max(side * gait(pose).cos(), 0.0)
  spread = side * (8.0 * (1.0 - pose.stride) + 9.0 * pose.stride * gait(pose).sin())
  hip = pose.hips().moved(4.0 * side, 0)
  foot = pose.feet.moved(spread, -2.0 - lift)
  knee = hip.toward(foot, 0.5).moved(-6.0 - lift * 0.6 - 12.0 * pose.roost, 0)
  stroke(pen, [hip, knee, foot], width: 3.4)
  stroke(pen, [hip, knee, foot], width: 1.5, pigment: :ochre)
  stroke(
    pen,
    [foot.moved(-6, 1), foot.moved(0, -1), foot.moved(12, 1), foot.moved(0, -1), foot.moved(9, -3)],
    width: 1.6,
  )
  fill(pen, oval(knee.x, knee.y, 2.8, 2.8), :umber)
}

fn Specimen.draw_mast(self, pen: CanvasRenderingContext2D, pose: Pose) {
  pivot = pose.pivot()
  pen.save()
  pen.begin_path()
  pen.rect(pivot.x - 12.0, pivot.y, 24, pose.hips().y - pivot.y - 20.0)
  pen.clip()
  @mast.stamp(pen, x: pivot.x, y: pivot.y)
  pen.restore()
}

fn Specimen.draw_top(self, pen: CanvasRenderingContext2D, pose: Pose) {
  pen.save()
  pen.translate(pose.pivot().x, pose.pivot().y)
  pen.rotate(pose.tilt)
  @outer_arm.stamp(pen, x: arm_joint, angle: pose.sag)
  @top.stamp(pen)
  draw_eye(pen, pose)
  pen.translate(-46, 0)
  draw_plumb_line(pen, pose.plumb_angle)
  pen.restore()
}

fn draw_eye(pen: CanvasRenderingContext2D, pose: Pose) {
  is_blinking = pose.age.floor_mod(4.3) > 4.15
  if is_blinking or pose.sigh > 0.0 or pose.roost >= 1.0 {
    return stroke(pen, oval(8, -11, 6, 4)[..13], width: 1.4)
  }

  fill(pen, oval(8, -10, 7, 7), :lamplight)
  stroke(pen, oval(8, -10, 7, 7))
  gaze = 8.0 + 2.4 * pose.plumb_angle
  fill(pen, oval(gaze, -10, 4.4, 4.6), :ink)
  fill(pen, oval(gaze + 1.5, -12, 1.4, 1.4), :paper)
}

fn draw_plumb_line(pen: CanvasRenderingContext2D, angle: F64) {
  scale = scale_ticks.map(reading => Point(0, 44).turned(scale_angle(reading)))
  stroke(pen, [Point(0, 0)] + scale + [Point(0, 0)], width: 0.4, pigment: :umber)
  stroke(pen, scale, width: 7.4)
  stroke(pen, scale, width: 6, pigment: :paper)
  for tick in scale {
    stroke(pen, [tick, tick.toward(Point(0, 0), 0.06)], width: 0.6)
  }

  stroke(pen, line(0, 41, 0, 48), width: 2, pigment: :madder)

  pen.rotate(-angle)
  bob: List<Point> = [Point(0, 29), Point(4, 33), Point(0, 43), Point(-4, 33), Point(0, 29)]
  fill(pen, bob, :ochre)
  stroke(pen, [Point(0, 0)] + bob, width: 0.9)
}

fn Specimen.draw_hook(self, pen: CanvasRenderingContext2D, from: Point, hook: Point) {
  for dx in [-3.0, 3.0] {
    stroke(pen, [from.moved(dx, 0), hook.moved(dx, 2)], width: 0.7)
  }

  fill(pen, box(from.x - 8.0, from.y - 2.0, 16, 4), :ink)
  for dx in [-5.0, 5.0] { fill(pen, oval(from.x + dx, from.y - 4.0, 2.6, 2.6), :ink) }
  @hook.stamp(pen, x: hook.x, y: hook.y)
}

fn draw_sigh(pen: CanvasRenderingContext2D, pose: Pose) {
  if pose.sigh <= 0.0 { return }
  breath = pose.pivot().moved(44.0 + 26.0 * pose.sigh, -26.0 - 12.0 * pose.sigh)
  pen.global_alpha = min(2.0 * (pose.sigh * pi).sin(), 1.0)
  for dx in [-15.0, 0.0, 15.0] {
    fill(pen, oval(breath.x + dx, breath.y - 5.0, 15, 13.0 - dx.abs() / 5.0), :paper)
  }

  letter(pen, "ahh…", breath, "italic 15px")
  pen.global_alpha = 1
}
