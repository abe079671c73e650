import ../rules/book { Chapter }
import ../rules/play { Play }
import ../rules/playing { lift_and_go_on, repeat_until, steer }

test "the whole crane stays in view, from its plumb line to the tip of its arm" {
  building = each(Chapter.all).plate().building
  (width, height) = each((330.0, 370.0), (870.0, 600.0), (1400.0, 350.0))
  screen = Screen { width, height, pixel_ratio: 1 }
  feet = wall_area(building).at(each(0.0, 0.5, 1.0), each(0.0, 1.0))
  camera = following(Pose { feet, reach: 1 }, building, screen)
  for part in [feet, feet.moved(-120, -175), feet.moved(285, -120)] {
    expect camera.nearest_in_view(part, screen, 0) == part
  }
}

// A game as the stage shows it, a frame at a time.
type Film { play: Play, pose: Pose, camera: Camera, screen: Screen }

fn Film.new(chapter: Chapter, width: F64, height: F64) -> Film {
  (play, screen) = (Play(chapter.plate()), Screen { width, height, pixel_ratio: 1 })
  pose = Pose(play)
  Film { camera: following(pose, chapter.plate().building, screen), play, pose, screen }
}

fn Film.show_frame(edit self) {
  seconds = 0.05
  _ = @play.advance(seconds)
  @pose.follow(@play, seconds)
  @camera = @camera.toward(following(@pose, @play.game.plate.building, @screen), seconds)

  pivot = @pose.pivot()
  (crest, tail, tip) = (pivot.moved(0, -55), pivot.moved(-120, 0), pivot.moved(285, 0))
  for part in [@pose.feet, crest, tail, tip] {
    expect @camera.nearest_in_view(part, @screen, 0) == part
  }
}

test "on a laptop, the crane's head stays in view while it draws itself up" {
  var film = Film(:cottage, 958, 450)
  film.play.aim_at(5)
  lift_and_go_on(edit film.play)
  repeat_until(edit film, it => it.play.game.stance.pace >= 17, (edit it) => it.show_frame())
  film.play.aim_at(3)
  repeat_until(edit film, it => it.play.game.stance.floor == 3, (edit it) => it.show_frame())
}

test "the whole crane stays in view on every frame of every plate, whatever the window's shape" {
  set_time_limit(120s)
  (width, height) = each((330.0, 370.0), (870.0, 600.0), (1400.0, 350.0))
  var film = Film(each(Chapter.all), width, height)
  repeat_until(
    edit film,
    it => it.play.game.is_finished(),
    (edit it) => {
      steer(edit it.play)
      for _ in 0..2 { it.show_frame() }
    },
  )
}
