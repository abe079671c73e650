import ./book { Chapter }
import ./playing {
  Touch, follow_route, frame, pass_frames, lift_and_go_on, pass_until, repeat_until, steer,
  steer_until, tap,
}
import ./samples { busy_ledge, cottage }

fn holding_bathtub() -> Play {
  var play = Play(cottage())
  lift_and_go_on(edit play)
  _ = play.advance(0.08)
  play
}

test "a tap slides one notch, and a hold slides to the end" {
  var play = Play(cottage())
  play.hold(:arm)
  _ = play.advance(0.1)
  play.release(:arm)
  _ = play.advance(1.0)
  expect play.game.stance.notch == 5

  play.hold(:tail)
  _ = play.advance(1.0)
  expect play.game.stance.notch == 1
}

test "letting go of one key doesn't stop the other" {
  var play = Play(cottage())
  play.hold(:tail)
  play.hold(:arm)
  play.release(:tail)
  _ = play.advance(1.5)
  expect play.game.stance.notch == 14
}

test "a held key goes on sliding the hook after a tap of the other" {
  var play = Play(Chapter.cottage.plate())
  play.hold(:arm)
  _ = play.advance(0.1)
  tap(edit play, :tail)
  _ = play.advance(1.5)
  expect play.game.stance.notch == 14
}

// Each stroke presses a key, or lets it go if it's down, and then some milliseconds pass.
test "the hook follows the latest key that's still down" (
  is_blocked: Bool,
  strokes: List<(Key, u8)>,
) {
  var play = if is_blocked { against_scaffolding() } else { Play(cottage()) }
  var down = List<Key>()
  for (key, milliseconds) in strokes {
    if down.find(key) is some(at) {
      _ = down.remove(at)
      play.release(key.toward, pair: key.pair)
    } else {
      down.push(key)
      play.hold(key.toward, pair: key.pair)
    }

    var left_alone = copy play
    _ = left_alone.advance(1.5)
    wanted = match down.last()?.toward {
      some(:tail) => 1
      some(:arm) => 14
      none => play.aim
    }

    // Scaffolding may stop a load on its way out along the red half.
    notch = left_alone.game.stance.notch
    expect notch == wanted or (is_blocked and 7 <= notch < wanted)

    _ = play.advance(F64(milliseconds) / 1000.0)
  }
}

test "a level crane goes still, sighs and then rises" {
  var play = holding_bathtub()
  play.aim_at(3)
  at_first = play.advance(0.1)
  pace = play.pace()
  meanwhile = play.advance(0.7)
  at_last = play.advance(0.2)
  expect at_first == [:slid] and meanwhile == [:sighed] and at_last == [:rose]
  expect play.game.stance.floor == 1 and play.pace() == pace
}

test "a hook that only passes the point of balance doesn't raise the crane" {
  var play = holding_bathtub()
  play.aim_at(1)
  happenings = play.advance(5.0)
  expect play.game.stance.floor == 0 and not happenings.has(:sighed)
}

test "a crane that teeters can be saved" {
  var play = holding_bathtub()
  play.aim_at(3)
  _ = play.advance(1.2)
  play.aim_at(6)
  _ = pass_until(edit play, it => it.pending.step == :slip(:edge), frame_time: 0.1)

  is_saved = each(true, false)
  if is_saved { play.aim_at(2) }
  _ = play.advance(2.0)
  expect play.game.stance.floor == (if is_saved { 1 } else { 0 })
}

test "a sliding hook catches what it passes over, and a second press adds nothing" {
  var play = Play(Chapter.cottage.plate())
  play.aim_at(each(8, 14))
  play.ask_to_lower()
  _ = play.advance(0.3)
  play.ask_to_lower()
  happenings = play.advance(3.0)
  expect happenings.filter(it => it is :caught(_)) == [:caught(:lifted(0))]
}

test "a press while the hook is coming up counts, if there's something to catch" {
  var play = Play(Chapter.cottage.plate())
  play.ask_to_lower()
  _ = play.advance(0.4)
  play.aim_at(5)
  _ = play.advance(0.1)
  expect play.activity == :raising(:nothing)
  play.ask_to_lower()
  _ = play.advance(1.0)
  expect play.game.load() == :bathtub
}

// On Plate I, the crane has carried the bathtub along the street to `pace`, and has just come
// level.
fn level_at(pace: Int) -> Play {
  var play = Play(Chapter.cottage.plate())
  play.aim_at(5)
  lift_and_go_on(edit play)
  _ = pass_until(edit play, it => it.game.stance.pace >= pace)
  play.aim_at(3)
  _ = pass_until(edit play, it => it.game.stance.notch == 3)
  expect play.game.stance.pace == pace and play.game.load() == :bathtub
  play
}

fn rising_at(pace: Int) -> Play {
  var play = level_at(pace)
  _ = pass_until(edit play, it => it.activity == :rising)
  play
}

fn finish_rising(edit play: Play) {
  repeat_until(
    edit play,
    it => it.activity != :rising,
    (edit it) => {
      expect it.game.stance.notch == 3
      _ = it.advance(frame)
    },
  )
}

type Slide = Touch where it is :aim(_) | :hold(_) | :release(_)

test "whatever is asked for during a rise is done after it" (touches: List<Slide>) {
  var play = rising_at(0), wanted = 3
  gap = 1.18 / F64(touches.size + 1)
  _ = play.advance(gap)
  for touch in touches {
    touch.make(edit play, pass_frames)
    if touch is :aim(notch) { wanted = notch }
    if touch is :hold(end) { wanted = (wanted + end.direction).clamp(1, 14) }
    _ = play.advance(gap)
    expect play.activity == :rising and play.game.stance.notch == 3 and play.aim == wanted
  }

  // The rise takes 1.2 seconds, whatever was asked for.
  for end in End.all { play.release(end) }
  _ = play.advance(0.03)
  expect play.activity == :free and play.game.stance.notch == wanted.clamp(2, 4)
  _ = play.advance(1.0)
  expect play.game.stance.notch == wanted
}

test "a slide that waited out a rise sets the crane shuffling" {
  var play = rising_at(0)
  play.aim_at(12)
  finish_rising(edit play)
  expect play.game.stance.floor == 1 and play.game.stance.notch == 4
  _ = play.advance(1.0)
  expect play.game.stance.notch == 12 and play.pending.step == :shuffle(:arm)
}

test "a key that's held through a rise repeats once the crane stands" {
  var play = rising_at(0)
  play.hold(:arm)
  finish_rising(edit play)
  _ = play.advance(0.07)
  expect play.game.stance.notch == 5
  _ = play.advance(1.0)
  expect play.game.stance.notch == 14
}

test "a key that takes over during a rise adds no notch, and repeats once the crane stands" {
  var play = rising_at(0)
  play.hold(:arm)
  tap(edit play, :tail)
  _ = play.advance(1.1)
  expect play.activity == :rising and play.aim == 3
  _ = play.advance(1.2)
  expect play.game.stance.notch == 14
}

// The bathtub is at notch 7, and scaffolding keeps it from the next.
fn against_scaffolding() -> Play {
  var play = holding_bathtub()
  _ = pass_until(edit play, it => it.game.stance.pace >= 2)
  play.aim_at(7)
  _ = pass_until(edit play, it => it.game.stance.notch >= 7)
  play
}

test "a tap into scaffolding doesn't stop a key that's drawing the hook in" {
  var play = against_scaffolding()
  tap(edit play, :arm)
  play.hold(:tail)
  tap(edit play, :arm)
  expect play.advance(1.0).has(:snagged) and play.game.stance.notch == 1
}

test "the later key wins even while scaffolding blocks it, and then the earlier takes over" {
  var play = against_scaffolding()
  play.hold(:tail)
  play.hold(:arm)
  expect pass_until(edit play, it => it.keys.held is none).last_heard.has(:snagged)
  _ = play.advance(0.5)
  expect play.game.stance.notch == 7
  play.release(:arm)
  _ = play.advance(1.0)
  expect play.game.stance.notch == 1
}

test "a tap that straddles the end of a rise is still one notch" {
  var play = rising_at(0)
  _ = play.advance(1.15)
  play.hold(:arm)
  _ = play.advance(0.15)
  play.release(:arm)
  _ = play.advance(1.0)
  expect play.game.stance.notch == 4
}

test "a tap during a rise ends a climb that would have gone on to the roof" {
  var play = rising_at(17)
  is_tapped = each(true, false)
  if is_tapped { tap(edit play, :tail) }
  sighs = play.advance(6.0).count(it => it == :sighed)
  if is_tapped {
    expect play.game.stance.floor == 1 and sighs == 0 and play.pending.step == :shuffle(:tail)
  } else {
    expect play.game.stance.floor == 3 and sighs == 2
  }
}

// Mr. Oddie's window is beneath paces 15 to 19.
test "after a rise, the hook goes down at the first thing that it can catch, or where it stops" {
  (pace, aim, notch, outcome) = each(
    (7, 12, 8, Catch.delivered(0)),
    (16, 12, 3, Catch.delivered(0)),
    (17, 1, 2, Catch.delivered(0)),
    (0, 12, 12, Catch.nothing),
    (0, 3, 3, Catch.nothing),
  )
  var play = rising_at(pace)
  play.aim_at(aim)
  play.ask_to_lower()
  finish_rising(edit play)
  expect play.advance(3.0).filter(it => it is :caught(_)) == [:caught(outcome)]
  expect play.game.stance.notch == notch
}

test "after a rise, a hook that's waiting to go down hasn't stopped while its key is held" {
  (pace, toward, notch, outcome) = each(
    (7, End.arm, 8, Catch.delivered(0)),
    (20, End.arm, 14, Catch.nothing),
    (0, End.tail, 1, Catch.nothing),
  )
  var play = rising_at(pace)
  play.hold(toward)
  play.ask_to_lower()
  finish_rising(edit play)
  for _ in 0..120 {
    if play.activity == :free { _ = play.advance(0.01) }
  }

  expect play.activity == :lowering(outcome) and play.game.stance.notch == notch
}

test "a standing crane lowers its hook without waiting for a held key" {
  var play = rising_at(0)
  play.hold(:arm)
  if each(false, true) { play.ask_to_lower() }
  finish_rising(edit play)
  play.ask_to_lower()
  _ = play.advance(0.1)
  expect play.activity == :lowering(:nothing)
}

// Mr. Oddie's bathtub has just gone in, and the armchair waits at paces 20 to 24.
test "Lower, pressed over the armchair while the hook is coming up and sliding, lifts it" {
  var play = rising_at(16)
  play.ask_to_lower()
  _ = pass_until(edit play, it => it.activity == :lingering(:delivered(0)))
  play.hold(:arm)
  _ = play.advance(0.25)
  expect play.game.next_catch() == :lifted(1)
  play.ask_to_lower()
  expect play.advance(2.0).filter(it => it is :caught(_)) == [:caught(:lifted(1))]
}

test "Lower, pressed as the hook is about to slide off the bathtub, lifts it" {
  var play = Play(Chapter.cottage.plate())
  play.aim_at(11)
  _ = pass_until(edit play, it => it.game.stance.notch == 9)
  _ = play.advance(0.04)
  expect play.game.next_catch() == :lifted(0)
  play.ask_to_lower()
  expect play.advance(2.0).filter(it => it is :caught(_)) == [:caught(:lifted(0))]
}

// The hook has just started down to Mr. Oddie's window, at notch 3.
fn delivering_the_bathtub() -> Play {
  var play = rising_at(16)
  play.ask_to_lower()
  finish_rising(edit play)
  expect play.activity == :lowering(:delivered(0))
  play
}

test "after a delivery, nothing moves until a slide or Lower is asked for" {
  var play = delivering_the_bathtub()
  pace = play.pace()
  expect play.advance(1.0) == [:caught(:delivered(0))]
  play.aim_at(3)
  play.release_all()
  for _ in 0..30 { expect play.advance(1.0) == [] }
  expect play.activity == :lingering(:delivered(0)) and play.pace() == pace

  match each("key", "slider", "Lower") {
    "key" => tap(edit play, :tail)
    "slider" => play.aim_at(2)
    else => play.ask_to_lower()
  }

  _ = play.advance(0.02)
  expect play.activity == :raising(:delivered(0))
  expect not play.advance(2.0).any(it => it is :caught(_))
  expect play.activity == :free and play.pace() < pace
}

test "a slide that's asked for on the way down prevents lingering, even if it's taken back" {
  var play = delivering_the_bathtub()
  if each(true, false) {
    for end in End.all { tap(edit play, end) }
  } else {
    play.aim_at(2)
    play.aim_at(each(2, 3))
  }

  expect pass_until(edit play, it => it.game.is_home[0]).last_heard.has(:caught(:delivered(0)))
  expect play.activity == :raising(:delivered(0))
}

test "a key that was pressed before the hook went down prevents lingering only while it's held" {
  var play = rising_at(7)
  play.hold(:arm)
  play.ask_to_lower()
  _ = pass_until(edit play, it => it.activity is :lowering(_))
  is_held = each(true, false)
  if not is_held { play.release(:arm) }

  // A second press of Lower on the way down is a stutter.
  play.ask_to_lower()
  _ = play.advance(1.0)
  expect play.activity == if is_held { :raising(:delivered(0)) } else { :lingering(:delivered(0)) }
}

test "Lower takes a lingering hook up and down again, for a lift or a favor" {
  var play = Play(busy_ledge())
  for outcome in [Catch.lifted(1), :favor(2)] {
    steer_until(edit play, it => it.activity is :lingering(_))
    play.ask_to_lower()
    expect play.advance(0.7) == [] and play.activity is :raising(_)
    _ = play.advance(0.2)
    expect play.activity == :lowering(outcome)
  }
}

test "the crane lingers after every delivery but a plate's last" {
  set_time_limit(120s)
  var play = Play(each(Chapter.all).plate()), lingerings = 0
  for count in 1..=play.game.plate.errands.size {
    steer_until(edit play, it => it.game.home_count() == count)
    if play.activity is :lingering(_) { lingerings += 1 }
  }

  expect lingerings == play.game.plate.errands.size - 1 and play.activity is :raising(_)
}

test "a tap interrupts a sigh, up to its last moment" {
  var play = level_at(0)
  expect play.advance(each(0.3, 0.88)) == [:sighed]
  tap(edit play, :arm)
  _ = play.advance(3.0)
  expect play.game.stance.floor == 0 and play.game.stance.notch == 4
}

test "a sigh and a teeter each last nine tenths of a second, on a slow screen or a fast one" {
  frame_time = 1.0 / each(4.0, 30.0, 60.0, 144.0)
  var play = level_at(0)
  sigh = pass_until(edit play, it => it.activity == :rising, frame_time: frame_time)
  expect sigh.last_heard.has(:rose) and (sigh.seconds - 0.9).abs() <= frame_time + 0.001

  play.aim_at(6)
  walk = pass_until(edit play, it => it.pending.step is :slip(_), frame_time: frame_time)
  expect walk.last_heard.has(:teetered) and walk.seconds < 20.0
  teeter = pass_until(edit play, it => it.activity is :falling(_), frame_time: frame_time)
  expect teeter.last_heard.has(:slipped(:edge))
  expect (teeter.seconds - 0.9).abs() <= frame_time + 0.001
  expect play.game.stance.floor == 0
}

test "every building can be finished in real time, without a favor" {
  set_time_limit(120s)
  var play = Play(each(Chapter.all).plate())
  is_eager = each(false, true)
  repeat_until(
    edit play,
    it => it.game.is_finished(),
    (edit it) => {
      if is_eager and it.activity == :rising { follow_route(edit it) } else { steer(edit it) }
      _ = it.advance(0.1)
    },
  )

  expect play.game.favors == 0
}

// A route takes no account of time, so this checks that none of them needs quick hands.
test "a player who acts only every 0.4 seconds can finish every building without a favor" {
  set_time_limit(120s)
  var play = Play(each(Chapter.all).plate())
  steer_until(edit play, it => it.game.is_finished(), frame_time: 0.4)
  expect play.game.favors == 0
}

type Fumbles = List<Touch> where it.size <= 20

// Each frame leaves the crane drawn on its own pace, and never stuck in what it's doing.
fn pass_checked_frames(edit play: Play, frames: Int) {
  for _ in 0..frames {
    (notch, was_free) = (play.game.stance.notch, play.activity == :free)
    _ = play.advance(0.1)
    expect (play.pace() - F64(play.game.stance.pace)).abs() <= 0.5
    if play.activity is not :free | :lingering(_) { expect play.elapsed < 1.6 }
    is_still = was_free
      and play.activity == :free
      and play.game.stance.notch == notch
      and play.keys.held is none
    if play.pending.step == :rise or (play.pending.step is :slip(_) and is_still) {
      expect play.pending.seconds < 0.9
    }
  }
}

test "no fumbling in real time spoils a building" (chapter: Chapter, fumbles: Fumbles) {
  set_time_limit(120s)
  var play = Play(chapter.plate())
  for fumble in fumbles { fumble.make(edit play, pass_checked_frames) }
  for end in End.all { play.release(end) }
  repeat_until(
    edit play,
    it => it.game.is_finished(),
    (edit it) => {
      steer(edit it)
      pass_checked_frames(edit it, 1)
    },
  )
}
