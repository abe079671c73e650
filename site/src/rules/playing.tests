// The ways that the rules' tests play a game, move by move or in real time.
import ./balance { End, Notch }
import ./book { Chapter }
import ./crane { Stance }
import ./game { Game }
import ./play { Happening, Play }

// In seconds.
pub const frame = 0.01

// Fails if that takes over 6,000 goes, which is a minute of frames.
pub fn repeat_until<T>(edit subject: T, is_so: fn(T) -> Bool, act: fn(edit T)) {
  for _ in 0..6000 {
    if is_so(subject) { break }
    act(edit subject)
  }

  expect is_so(subject)
}

// Makes the slide or the step that leads to the next stance of a route.
pub fn move_to(edit game: Game, next: Stance) {
  if next.notch != game.stance.notch {
    _ = game.slide(if next.notch > game.stance.notch { :arm } else { :tail })
  } else if next != game.stance {
    game.step()
  }
}

// Takes no time, and asks for a favor if nothing is in reach.
pub fn make_next_catch(edit game: Game) {
  for stance in game.route() else [] { move_to(edit game, stance) }
  game.lower()
}

pub fn after_catches(chapter: Chapter, count: Int) -> Game {
  var game = Game(chapter.plate())
  for _ in 0..count { make_next_catch(edit game) }
  game
}

// Each errand takes two catches, one to fetch it and one to deliver it.
pub fn make_all_catches(edit game: Game) {
  for _ in 0..2 * game.plate.errands.size { make_next_catch(edit game) }
}

pub fn step_until(edit game: Game, is_so: fn(Game) -> Bool) {
  repeat_until(edit game, is_so, (edit it) => it.step())
}

pub fn tap(edit play: Play, toward: End) {
  play.hold(toward)
  play.release(toward)
}

// How long something took to come about, and what was announced on the frame that it did.
pub data Passage { seconds: F64 = 0.0, last_heard: List<Happening> = [] }

// Lets time pass, hands off.
pub fn pass_until(edit play: Play, is_so: fn(Play) -> Bool, frame_time: F64 = frame) -> Passage {
  var passage = Passage {}
  repeat_until(edit play, is_so, (edit it) => {
    passage = Passage { seconds: passage.seconds + frame_time, last_heard: it.advance(frame_time) }
  })

  passage
}

// Lifts the next thing that the hook is over, and goes on as soon as the crane waits with it.
pub fn lift_and_go_on(edit play: Play) {
  play.ask_to_lower()
  expect pass_until(edit play, it => it.activity == :waiting_with_load).seconds <= 3.0
  play.ask_to_lower()
}

// Asks for what the route says to do next.
pub fn follow_route(edit play: Play) {
  route = play.game.route() else return play.ask_to_lower()
  here = play.game.stance
  slides = route.find_where(it => it.pace != here.pace or it.floor != here.floor) else route.size
  play.aim_at(route[slides - 1].notch)
  if route.size == 1 or play.activity.is_halted() { play.ask_to_lower() }
}

// Follows the route, unless the crane is busy.
pub fn steer(edit play: Play) {
  if play.activity == :free or play.activity.is_halted() { follow_route(edit play) }
}

// Lets time pass, and steers before each frame. Any building can be finished in ten minutes.
pub fn steer_until(edit play: Play, is_so: fn(Play) -> Bool, frame_time: F64 = 0.1) {
  var seconds = 0.0
  repeat_until(edit play, is_so, (edit it) => {
    steer(edit it)
    _ = it.advance(frame_time)
    seconds += frame_time
  })

  expect seconds <= 600.0
}

// What a generated player may do. The last two last for a count of frames.
pub type Touch =
  | aim(Notch)
  | hold(End)
  | release(End)
  | lower
  | turn_back
  | wait(u8)
  | play_well(u8)

// `pass` is given a count of frames, so that each test can watch them go by in its own way.
pub fn Touch.make(self, edit play: Play, pass: fn(edit Play, Int)) {
  match self {
    :aim(notch) => play.aim_at(notch)
    :hold(end) => play.hold(end)
    :release(end) => play.release(end)
    :lower => play.ask_to_lower()
    :turn_back => play.turn_back()
    :wait(frames) => pass(edit play, frames)
    :play_well(frames) => for _ in 0..frames {
      steer(edit play)
      pass(edit play, 1)
    }
  }
}

pub fn pass_frames(edit play: Play, frames: Int) { _ = play.advance(F64(frames) * frame) }
