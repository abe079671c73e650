// The canvas, and the loop that moves the game on and draws it.
import browser
import ./art/camera { Camera, Screen, close_zoom, following, overview }
import ./art/lamps { Lamps }
import ./art/pencil
import ./art/pose { Pose }
import ./art/scene { Scene }
import ./dragging
import ./focus
import ./frontispiece { Frontispiece }
import ./graphics
import ./session

// A hidden tab gets no frames, and the game mustn't leap ahead when it's shown again.
const longest_frame = 0.25

pub view Stage() {
  <div id={focus.stage_id} tabindex="-1">
    <canvas
      class="scene"
      key={(session.attempt, graphics.restarts)}
      role="img"
      aria-label="The crane, on floor {session.game.stance.floor} of {session.game.plate.building.roof()}"
      on.mount={await animate(element)}
      on.pointerdown={dragging.press(event)}
      on.pointermove={dragging.move(event)}
      on.pointerup={dragging.lift(event)}
      on.pointercancel={dragging.cancel(event)}
    ></canvas>
    if session.shows_frontispiece { <Frontispiece/> }
  </div>
}

fn animate(canvas: HTMLCanvasElement) {
  pen = canvas.get_context("2d") else return
  var last_frame = await Window.next_frame()
  var scene = Scene(session.chapter, sharpness_for(fit(canvas)))
  var pose = Pose(session.play), lamps = Lamps(session.game), turns_back = session.turns_back
  var camera = wanted_camera(pose, fit(canvas))
  loop {
    now = await Window.next_frame()
    seconds = ((now - last_frame) / 1000.0).clamp(0.0, longest_frame)
    last_frame = now
    graphics.stand_back_while_lost(pen)
    session.advance(seconds)

    screen = fit(canvas)
    if scene.sharpness < sharpness_for(screen) {
      scene = Scene(session.chapter, sharpness_for(screen))
    }

    if turns_back != session.turns_back {
      turns_back = session.turns_back
      pose = Pose(session.play)
      lamps = Lamps(session.game)
    }

    pose.follow(session.play, seconds)
    lamps.follow(session.game, seconds)
    camera = camera.toward(wanted_camera(pose, screen), seconds)
    scene.draw(pen, session.play, pose, lamps, camera, screen)
    annotate(pen, camera, screen)
  }
}

fn annotate(pen: CanvasRenderingContext2D, camera: Camera, screen: Screen) {
  route = session.route else return
  goal = pencil.goal_point(session.game, route)
  if session.shows_way { pencil.trace_route(pen, route, goal) }
  if route.size == 1 { pencil.ring(pen, goal) }
  pencil.point_beyond(pen, goal, camera, screen)
}

fn wanted_camera(pose: Pose, screen: Screen) -> Camera {
  building = session.game.plate.building
  if session.is_standing_back or session.is_over { return overview(building, screen) }
  following(pose, building, screen)
}

// Gives the canvas one pixel for each of the screen's.
fn fit(canvas: HTMLCanvasElement) -> Screen {
  screen = Screen {
    width: F64(max(canvas.client_width, 1)),
    height: F64(max(canvas.client_height, 1)),
    pixel_ratio: window.device_pixel_ratio,
  }

  width = (screen.width * screen.pixel_ratio).to_int_clamped()
  height = (screen.height * screen.pixel_ratio).to_int_clamped()
  if canvas.width != width { canvas.width = width }
  if canvas.height != height { canvas.height = height }
  screen
}

// This goes by halves, so that resizing a window seldom means painting again. The limit keeps the
// tallest building's sheet within what a phone allows a canvas.
fn sharpness_for(screen: Screen) -> F64 {
  ((close_zoom(screen) * screen.pixel_ratio * 2.0).ceil() / 2.0).clamp(1.5, 2.0)
}
