// The naturalist's red pencil, which points things out on top of the picture.
import browser
import ../rules/crane { Stance }
import ../rules/game { Game }
import ./camera { Camera, Screen }
import ./layout { floor_y, ledge_point, pace_x, sill_point }
import ./quick { fill, stroke }
import ./shapes { Point, oval }

// The middle of the thing or the window that a route leads to.
pub fn goal_point(game: Game, route: [Stance]) -> Point {
  goal = route[route.size - 1].under_hook()
  if game.carried is none {
    ledge_point(goal).moved(0, -28)
  } else {
    sill_point(goal).moved(0, -33)
  }
}

fn dotted(pen: CanvasRenderingContext2D, shape: [Point]) {
  pen.save()
  pen.line_cap = :round
  pen.set_line_dash([2, 8])
  stroke(pen, shape, width: 6, pigment: :paper)
  stroke(pen, shape, width: 3, pigment: :madder)
  pen.restore()
}

pub fn ring(pen: CanvasRenderingContext2D, goal: Point) {
  dotted(pen, oval(goal.x, goal.y, 45, 43))
}

pub fn trace_route(pen: CanvasRenderingContext2D, route: [Stance], goal: Point) {
  // It's drawn from the far end, so that the dots stay put as the crane moves.
  trail = route.reversed().map(it => Point(pace_x(F64(it.pace)), floor_y(it.floor) - 14.0))
  dotted(pen, trail)
  fill(pen, oval(trail[0].x, trail[0].y, 6, 6), :madder)

  // The feet stop short of the goal, and the arm does the rest.
  over_goal = Point(goal.x, trail[0].y - 100.0)
  dotted(pen, [goal.moved(0, -43), over_goal, Point(trail[0].x + 30.0, over_goal.y)])
  stroke(pen, oval(goal.x, goal.y, 45, 43), width: 1.2, pigment: :madder)
}

// Draws an arrow at the edge of the screen, if the goal is beyond it.
pub fn point_beyond(pen: CanvasRenderingContext2D, goal: Point, camera: Camera, screen: Screen) {
  if camera.nearest_in_view(goal, screen, 0) == goal { return }
  tip = camera.nearest_in_view(goal, screen, 28)
  pen.save()
  pen.translate(tip.x, tip.y)
  pen.rotate((goal.y - tip.y).atan2(goal.x - tip.x))
  fill(pen, oval(0, 0, 18, 18), :paper)
  stroke(pen, oval(0, 0, 18, 18), pigment: :madder)
  fill(pen, [Point(12, 0), Point(-8, -8), Point(-4, 0), Point(-8, 8)], :madder)
  pen.restore()
}
