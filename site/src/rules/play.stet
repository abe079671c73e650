// Sets a game in time. This decides only when each move happens: what it does is up to the game.
import ./balance { End, Notch, plumb_line }
import ./crane { Mishap, Stance, Step }
import ./game { Catch, Game }
import ./keys { Key, KeyPair, Keys }
import ./plate { Plate }

part play/controls, play/clock, play/hook, play/meanings, proofs/play

// All times are in seconds. The crane hesitates before it changes floor, with a sigh or a teeter.
// Both are long enough to be interrupted.
pub const sigh_time = 0.9
pub const teeter_time = 0.9

// While the crane is `lingering`, its hook stays down at the window where it has left something.
// While it's `waiting_with_load`, its hook is up with the thing that it has just been given.
pub type Activity =
  | free
  | rising
  | falling(from_pace: F64)
  | lowering(Catch)
  | lingering(Catch)
  | raising(Catch)
  | waiting_with_load

// A halted crane stays just as it is until the player asks it to go on. The claims spell this out
// for themselves, so that a mistake here doesn't change them too.
pub fn Activity.is_halted(self) -> Bool { self is :lingering(_) | :waiting_with_load }

// An activity with no duration lasts until the player or the crane's next step ends it.
table duration(activity: Activity) -> F64? {
  :free or :lingering(_) or :waiting_with_load => none
  :rising                                      => 1.2
  :falling(_)                                  => 1.6
  :lowering(:delivered(_))                     => 0.8
  :lowering(:favor(_))                         => 1.6
  :lowering(_)                                 => 0.3
  :raising(:delivered(_))                      => 0.8
  :raising(_)                                  => 0.4
}

// Something that the page may want to mark with a sound or a caption.
pub type Happening =
  | slid
  | snagged
  | stepped
  | sighed
  | rose
  | teetered
  | slipped(Mishap)
  | caught(Catch)

// The step that the crane is working up to, and the time spent on that while it was free.
pub data Pending { step: Step, seconds: F64 = 0.0, has_sighed: Bool = false }

type Gait {
  // How far the crane is from the middle of its pace, up to half a pace either way.
  drift: F64 = 0.0,
  // The share of its full speed that the crane has gathered since it was last busy.
  momentum: F64 = 0.0,
}

pub type Play {
  pub readonly game: Game,
  // What the crane is doing, and the time spent on that.
  pub readonly activity: Activity = :free,
  elapsed: F64 = 0.0,
  pub readonly pending: Pending = Pending { step: :lean },
  gait: Gait = Gait {},
  // The notch that the hook is sliding to, and the time until it may move again.
  pub readonly aim: Notch,
  until_slide: F64 = 0.0,
  // What else the player is asking of the hook.
  keys: Keys = Keys(),
  drag: Drag = Drag {},
  wants: Wants = Wants {},
  // What the page has yet to hear of.
  happenings: List<Happening> = [],
}
  // The crane is level for the whole of every rise.
  claim if @activity == :rising { @game.is_level() }
  // All the way down, the hook is bound for the catch that the rules give it.
  claim if @activity is :lowering(outcome) { outcome == @game.next_catch() }
  // It lingers only after a delivery, with a bare hook, and never once the plate is finished.
  claim if @activity is :lingering(outcome) {
    outcome is :delivered(_) and @game.carried is none and not @game.is_finished()
  }
  // Unless a slide is asked for, the hook stays put, and a new load comes up as it was sketched.
  claim if @activity is :lowering(_) { @wants.to_go_on or @aim == @game.stance.notch }
  claim if @activity is :raising(:lifted(_) | :favor(_)) { @wants.to_go_on or @is_as_it_lifted() }
  // A waiting crane matches its sketch, and never keeps a player waiting who has asked for
  // anything.
  claim if @activity == :waiting_with_load {
    @is_as_it_lifted() and not @wants.to_go_on and not @wants.to_lower and @keys.down.is_empty()
  }
  // It never waits when it could rise.
  claim if @activity == :waiting_with_load { not @is_level_beneath_stone() }
  // No sigh or teeter has begun while it waits.
  claim if @activity == :waiting_with_load {
    @pending.step == :rest and @pending.seconds == 0.0 and @elapsed == 0.0
  }

pub fn Play.new(take plate: Plate) -> Play {
  claim result.happenings.is_empty()

  Play.of(Game(plate))
}

pub fn Play.of(take game: Game) -> Play {
  claim identical(result.game, old game) and result.is_at_rest()

  Play { aim: game.stance.notch, game }
}

pub fn Play.turn_back(edit self) {
  claim if old @game.is_finished() {
    identical(self, old self)
  } else {
    @is_at_rest()
      and @game.matches(@game.latest_sketch())
      and (old @game.sketches).starts_with(@game.sketches)
  }

  // One press undoes the lift or the favor that the crane is waiting after.
  claim if old @activity == :waiting_with_load {
    @game.sketches == old @game.sketches[..@game.sketches.size - 1]
  }

  if @game.is_finished() { return }
  var game = @game
  game.turn_back()
  self = Play.of(game)
}

pub fn Play.pace(self) -> F64 { F64(@game.stance.pace) + @gait.drift }

// How much of the activity is done, from 0 to 1. One with no duration gets no nearer its end.
pub fn Play.progress(self) -> F64 {
  if duration(@activity) is some(seconds) { min(@elapsed / seconds, 1.0) } else { 0.0 }
}
