// The wait after a lift or a favor: when it begins, what it leaves alone, and what ends it.
import ./balance { End, Notch }
import ./book { Chapter }
import ./building { Floor }
import ./game { put }
import ./play { Play }
import ./playing { Touch, pass_frames, frame, pass_until, steer_until, tap }
import ./samples { balcony, busy_ledge, yard }

fn let_load_up(edit play: Play) {
  _ = pass_until(edit play, it => it.activity is not :lowering(_) | :raising(_))
}

// On Plate I, the hook has just started down for the bathtub, at notch 5.
fn lifting_the_bathtub() -> Play {
  var play = Play(Chapter.cottage.plate())
  play.aim_at(5)
  play.ask_to_lower()
  _ = pass_until(edit play, it => it.activity == :lowering(:lifted(0)))
  play
}

fn expect_to_wait(edit play: Play) {
  let_load_up(edit play)
  before = copy play
  for _ in 0..30 { expect play.advance(1.0) == [] }
  expect play.activity == :waiting_with_load and play == before
}

test "the crane waits after each lift along the routes, and one turn back undoes the lift" {
  set_time_limit(120s)
  var play = Play(each(Chapter.all).plate())
  for errand in 0..play.game.plate.errands.size {
    steer_until(edit play, it => it.activity == :lowering(:lifted(errand)))
    (pace, sketches) = (play.pace(), copy play.game.sketches)
    expect_to_wait(edit play)
    expect play.pace() == pace and play.game.carried == errand

    var undone = copy play
    undone.turn_back()
    expect undone.game.carried is none and undone.game.sketches == sketches
    expect undone.activity == :free
  }
}

test "it waits after a favor, and one turn back undoes that" {
  var play = Play(busy_ledge())
  steer_until(edit play, it => it.activity == :lowering(:favor(2)))
  expect_to_wait(edit play)
  expect play.game.load() == :crib and play.game.favors == 1
  play.turn_back()
  expect play.game.carried is none and play.game.favors == 0
}

test "a key, the slider or Lower ends the wait at once, and nothing else does" {
  var play = lifting_the_bathtub()
  let_load_up(edit play)
  play.aim_at(5)
  play.release(:arm)
  play.release_all()
  expect_to_wait(edit play)

  (control, notch) = each(("key", 6), ("key taken back", 5), ("slider", 7), ("Lower", 5))
  match control {
    "key" => tap(edit play, :arm)
    "key taken back" => for end in End.all { tap(edit play, end) }
    "slider" => play.aim_at(7)
    else => play.ask_to_lower()
  }

  expect play.activity == :free
  expect not play.advance(2.0).any(it => it is :caught(_))
  expect play.game.stance.notch == notch and play.game.stance.pace > 2
}

test "a key ends the wait even at the arm's end" {
  var play = Play(Chapter.townhouse.plate())
  play.aim_at(14)
  _ = pass_until(edit play, it => it.game.next_catch() != :nothing)
  play.ask_to_lower()
  _ = play.advance(frame)
  expect_to_wait(edit play)
  expect play.aim == 14
  tap(edit play, :arm)
  expect play.advance(1.0).has(:stepped)
}

test "a slide that's asked for on the way down or up prevents the wait, even if it's taken back" {
  var play = lifting_the_bathtub()
  _ = play.advance(each(0.0, 0.28, 0.35, 0.68))
  if each(true, false) {
    for end in End.all { tap(edit play, end) }
  } else {
    play.aim_at(7)
    play.aim_at(each(7, 5))
  }

  let_load_up(edit play)
  expect play.activity == :free
}

// The counts of frames were taken before the crane had learned to wait.
test "a player who holds a key, or asks on the way down or up, loses not a frame" {
  (asks_at, notch, slid_by) = each((0, 14, 114), (10, 7, 41), (50, 7, 55))
  var play = Play(Chapter.cottage.plate())
  if asks_at == 0 { play.hold(:arm) } else { play.aim_at(5) }
  play.ask_to_lower()
  for frames in 1..=184 {
    if frames == asks_at { play.aim_at(notch) }
    _ = play.advance(frame)
    expect (play.game.stance.notch == notch) == (frames >= slid_by)
    expect (play.game.stance.pace == 3) == (frames == 184)
  }
}

// The key repeats 0.2 seconds after it's pressed, not counting the hook's 0.3 on its way down.
test "a key that's pressed before the lift and let go during it prevents the wait only by repeating" {
  var play = Play(Chapter.cottage.plate())
  play.hold(:arm)
  play.ask_to_lower()
  (held_for, waits) = each((0.2, true), (0.45, true), (0.55, false), (0.8, false))
  _ = play.advance(held_for)
  play.release(:arm)
  _ = play.advance(1.0)
  expect play.game.load() == :bathtub and (play.game.stance.notch == 5) == waits
  expect play.activity == if waits { :waiting_with_load } else { :free }
}

test "a key that's still down when the load is up prevents the wait, even at the arm's end" {
  var play = Play(balcony(:bathtub, Floor("=====")))
  play.aim_at(1)
  _ = play.advance(0.2)
  play.hold(:tail)
  play.ask_to_lower()
  _ = play.advance(frame)
  let_load_up(edit play)
  expect play.activity == :free and play.game.load() == :bathtub and play.aim == 1
}

test "a second press of Lower on the way down or up is a stutter, and the crane still waits" {
  var play = lifting_the_bathtub()
  _ = play.advance(each(0.1, 0.5))
  play.ask_to_lower()
  expect_to_wait(edit play)
}

// The stove waits right above its own window.
test "Lower makes a delivery, whether it's pressed during the wait or before" {
  var play = Play(busy_ledge())
  steer_until(edit play, it => it.activity == :lowering(:lifted(1)))
  if each(true, false) { expect_to_wait(edit play) } else { _ = play.advance(0.5) }
  play.ask_to_lower()
  let_load_up(edit play)
  _ = play.advance(frame)
  expect play.activity == :lowering(:delivered(1))
}

test "a Lower that follows a slide in the same frame isn't taken for the end of the wait" {
  var play = lifting_the_bathtub()
  expect_to_wait(edit play)
  play.aim_at(7)
  play.ask_to_lower()
  expect play.advance(1.0).has(:caught(:nothing))
}

// Puts a crane with a bare hook at that pace of its floor, and starts the hook down at that notch.
fn lower_at(edit play: Play, pace: Int, notch: Notch) {
  var game = play.game
  put(edit game, play.game.stance.floor, pace, notch)
  play = Play.of(game)
  play.ask_to_lower()
  _ = play.advance(frame)
}

test "a bathtub that comes up level beneath stone rises hands off, after a whole sigh" {
  var play = Play(Chapter.cottage.plate())
  lower_at(edit play, each(2..=6), 3)
  let_load_up(edit play)
  expect play.game.load() == :bathtub
  expect play.advance(0.89) == [:sighed] and play.advance(0.05) == [:rose]
  expect play.advance(10.0) == [] and play.game.stance.floor == 1
  expect play.game.next_step() == :rest
}

test "a favor that comes up level beneath stone rises hands off, and is counted once" {
  var play = Play(Chapter.cottage.plate())
  steer_until(edit play, it => it.activity == :lowering(:delivered(1)))
  play.aim_at(1)
  _ = pass_until(edit play, it => it.game.stance.floor == 1)
  lower_at(edit play, each(15..=19), 10)
  let_load_up(edit play)
  expect play.game.load() == :crib
  expect play.advance(10.0) == [:sighed, :rose, :sighed, :rose]
  expect play.game.stance.floor == 3 and play.game.favors == 1
}

// The awning is above a gap, which has stone at paces 14 and 30.
test "an awning gives way under a favor once the crane goes on, and a tie for footing goes left" {
  (pace, landing) = each((22, 14), (23, 30))
  var play = Play(Chapter.townhouse.plate())
  steer_until(edit play, it => it.game.home_count() == 3)
  var game = play.game
  put(edit game, 3, pace, 5)
  play = Play.of(game)
  play.ask_to_lower()
  _ = play.advance(frame)
  expect_to_wait(edit play)
  expect play.game.load() == :armchair and play.game.favors == 1

  play.ask_to_lower()
  expect play.advance(1.0) == [:teetered, :slipped(:awning)]
  expect play.game.stance.floor == 2 and play.game.stance.pace == landing
}

test "a level crane with nothing to grip still waits" {
  var play = Play(balcony(:bookcase, Floor(each(".=...", "~=..."))))
  play.ask_to_lower()
  _ = play.advance(frame)
  expect_to_wait(edit play)
  expect play.game.next_step() == :rest
}

// The others would undo the lift, or ask for slides that the test doesn't see.
type Press = Touch where it is not :turn_back | :play_well(_)
type Presses = List<Press> where it.size <= 8

test "whatever is pressed during a lift, a crane that waits can be turned back or slid away" (
  is_key_down: Bool,
  touches: Presses,
) {
  var play = Play(yard(:clock))
  if is_key_down { play.hold(:tail) }
  play.ask_to_lower()
  _ = play.advance(frame)
  var has_asked = false
  for touch in touches {
    if touch is :hold(_) or (touch is :aim(notch) and notch != play.aim) { has_asked = true }
    touch.make(edit play, pass_frames)
    if play.activity != :waiting_with_load { continue }
    expect not has_asked
    var undone = copy play, slid = copy play
    undone.turn_back()
    tap(edit slid, :arm)
    expect undone.game.carried is none and slid.advance(frame) == [:slid]
  }
}
