// How the crane holds itself. A pose follows the game smoothly, and has no say in it.
import math { pi }
import ../rules/balance { plumb_line }
import ../rules/crane { first_sagging_notch }
import ../rules/play { Play, sigh_time }
import ./layout { floor_y, pace_x, story_height }
import ./shapes { Point, ease, mix }

pub const standing_height = 120.0
const leg_length = 36.0

// With nothing left to carry, the crane folds its legs and goes to sleep.
const roosting_drop = 28.0

pub data Pose {
  feet: Point,
  // The hook's place on the arm, in notches.
  reach: F64,
  height: F64 = standing_height,
  // How much of that height it has gained by stretching, during a rise.
  stretch: F64 = 0.0,
  tilt: F64 = 0.0,
  sag: F64 = 0.0,
  plumb_angle: F64 = 0.0,
  // How far the hook trails to one side of its trolley.
  swing: F64 = 0.0,
  // These four are shares, from 0 to 1.
  stride: F64 = 0.0,
  sigh: F64 = 0.0,
  umbrella: F64 = 0.0,
  roost: F64 = 0.0,
  age: F64 = 0.0,
}

pub fn Pose.new(play: Play) -> Pose {
  stance = play.game.stance
  Pose { feet: Point(pace_x(play.pace()), floor_y(stance.floor)), reach: F64(stance.notch) }
}

pub fn Pose.hips(self) -> Point { @feet.moved(0, roosting_drop * ease(@roost) - leg_length) }
pub fn Pose.pivot(self) -> Point { @feet.moved(0, -@height) }

// The readings that are marked on the plumb line's scale.
pub const scale_ticks = [-48, -24, -12, -8, -4, 0, 4, 8, 12, 24, 48]

// The angle at which a reading of the plumb line is drawn. The scale is widest near the mark,
// where a notch matters most.
pub fn scale_angle(reading: Int) -> F64 { 0.26 * (F64(reading) / 6.0).asinh() }

pub fn Pose.follow(edit self, play: Play, seconds: F64) {
  hook_before = @feet.x + pace_x(@reach)
  @age += seconds
  @sigh = if play.pending.step == :rise { min(play.pending.seconds / sigh_time, 1.0) } else { 0.0 }
  if play.game.is_finished() and play.activity == :free { @roost = min(@roost + seconds, 1.0) }
  @place_feet(play)
  @lean(play, 1.0 - (-12.0 * seconds).exp())
  @reach = mix(@reach, F64(play.game.stance.notch), 1.0 - (-24.0 * seconds).exp())

  travel = @feet.x + pace_x(@reach) - hook_before
  @swing = ((@swing - 0.16 * travel) * (-7.0 * seconds).exp()).clamp(-9.0, 9.0)
}

fn Pose.place_feet(edit self, play: Play) {
  progress = play.progress()
  @feet = Point(pace_x(play.pace()), floor_y(play.game.stance.floor))
  @height = standing_height + 0.8 * (@age * 2.0).sin() - 8.0 * (@sigh * pi).sin()
  @height -= roosting_drop * ease(@roost)
  @stretch = 0.0
  @umbrella = 0.0
  match play.activity {
    // It stretches its mast up first, and then draws its feet up after it.
    :rising => {
      lag = story_height * (1.0 - ease(progress, from: 0.45))
      @feet.y += lag
      @stretch = lag - story_height * (1.0 - ease(progress, to: 0.55))
      @height += @stretch
    }
    :falling(from_pace) => {
      @feet.x =
        mix(pace_x(from_pace), @feet.x, ease(progress)) + 700.0 * @tilt * (progress * pi).sin()
      @feet.y -= story_height * (1.0 - ease(progress, from: 0.1))
      @umbrella = ease(progress, to: 0.15) - ease(progress, from: 0.88)
    }
    else => {}
  }
}

fn Pose.lean(edit self, play: Play, share: F64) {
  (load, notch) = (play.game.load(), play.game.stance.notch)
  reading = plumb_line(load, notch)
  is_unsteady = play.activity == :free and play.pending.step is :slip(_) | :tug
  wobble = if is_unsteady { 0.07 * (@age * 22.0).sin() } else { 0.0 }
  @tilt = mix(@tilt, 0.05 * (F64(reading) / 12.0).tanh() + wobble, share)
  @sag =
    mix(@sag, if load is not none and notch >= first_sagging_notch { 0.07 } else { 0.0 }, share)
  @plumb_angle = mix(@plumb_angle, scale_angle(reading), share)
  @stride = mix(@stride, if play.pending.step is :shuffle(_) { 1.0 } else { 0.0 }, share)
}
