import ../rules/balance { last_notch }
import ../rules/samples { yard }
import ../rules/things { Thing }

// The pose that the crane settles in, with the game paused and its hook at this notch.
fn settled(load: Thing?, notch: Int) -> Pose {
  var play = Play(yard(load else :crib))
  if load is not none { play.ask_to_lower() }
  _ = play.advance(0.8)
  play.aim_at(notch)
  _ = play.advance(0.7)
  expect play.game.load() == load and play.game.stance.notch == notch

  var pose = Pose(play)
  for _ in 0..30 { pose.follow(play, 1.0 / 60.0) }
  pose
}

test "with any load, the bob and the arm lean to the heavier end, and further with each notch" {
  load = Thing.all.get(each(-1..Thing.all.size))
  for notch in 1..=last_notch {
    pose = settled(load, notch)
    excess = (32 + (load?.kilograms else 0)) * notch - 360
    for angle in [pose.plumb_angle, pose.tilt] {
      expect (angle > 0.0) == (excess > 0) and (angle < 0.0) == (excess < 0)
    }

    // A tipped crane's bob is plainly off the mark, and never off the scale.
    degrees = pose.plumb_angle.to_degrees()
    if excess != 0 { expect 2.0 < degrees.abs() <= 41.4 }
    if notch > 1 {
      expect degrees > settled(load, notch - 1).plumb_angle.to_degrees() + 1.0
    }
  }
}
