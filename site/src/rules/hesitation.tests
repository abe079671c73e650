// How long the crane hesitates, with a sigh or a teeter, whatever is done with the hook meanwhile.
import ./balance { End, Notch, balancing_notch }
import ./book { Chapter }
import ./building { Floor }
import ./game { Catch }
import ./plate { Plate }
import ./play { Play }
import ./playing { Passage, frame, lift_and_go_on, pass_until, repeat_until, steer_until, tap }
import ./samples { balcony, busy_ledge }
import ./things { Thing }

fn expect_to_take(seconds: F64, passage: Passage) {
  expect (passage.seconds - seconds).abs() < 2.0 * frame
}

// On Plate I, a bare hook at notch 1 has just brought the crane to the left end of floor 2.
fn at_the_brink() -> Play {
  var play = Play(Chapter.cottage.plate())
  steer_until(edit play, it => it.game.home_count() == 2)
  play.aim_at(1)
  _ = pass_until(edit play, it => it.pending.step == :slip(:edge))
  expect play.game.stance.floor == 2 and play.game.stance.pace == 15
  play
}

test "a held key or the slider saves a teeter from notch 1, though it begins late" {
  var play = at_the_brink()
  _ = play.advance(each(0.0, 0.6))
  if each(true, false) { play.hold(:arm) } else { play.aim_at(14) }
  expect not play.advance(3.0).has(:slipped(:edge))
  expect play.game.stance.notch == 14 and play.game.stance.floor == 2 and play.game.stance.pace > 15
}

test "with no key, or the wrong one, a teeter lasts nine tenths of a second" {
  var play = at_the_brink()
  if each(false, true) { play.hold(:tail) }
  expect_to_take(0.9, pass_until(edit play, it => it.game.stance.floor == 1))
}

test "a key that's let go too soon keeps the crane up only until the hook stops" {
  var play = at_the_brink()
  _ = play.advance(0.6)
  play.hold(:arm)
  _ = pass_until(edit play, it => it.game.stance.notch == 8)
  play.release(:arm)
  expect play.game.stance.floor == 2
  expect play.advance(frame) == [:slipped(:edge)]
}

// The crane has carried the first thing to the street's second bay, and has just begun to sigh.
fn sighing_on(plate: Plate) -> Play {
  thing = plate.errands[0].thing
  var play = Play(plate)
  lift_and_go_on(edit play)
  play.aim_at(balancing_notch(thing) + 1)
  _ = pass_until(edit play, it => it.game.stance.pace == 5)
  play.aim_at(balancing_notch(thing))
  _ = pass_until(edit play, it => it.pending.step == :rise)
  play
}

// There's a thing of each weight.
fn each_sigh(overhead: Floor) -> Play {
  thing = each(Thing.piano, :bathtub, :bookcase, :clock, :armchair, :bicycle, :cello, :crib)
  sighing_on(balcony(thing, overhead))
}

// `level` is the notch at which the load balances, and `saving` is the way to it.
type Teeter { play: Play, level: Notch, saving: End }

// The hook has been sent to an end of the arm, and the crane has just begun to teeter.
fn each_teeter() -> Teeter? {
  var play = each_sigh(each(Floor(".=..."), Floor("~=~.."), Floor(".====", scaffolds: [4])))
  (level, saving) = (play.game.stance.notch, each(End.all))
  _ = pass_until(edit play, it => it.activity == :rising)
  play.aim_at(if saving == :arm { 1 } else { 14 })
  _ = pass_until(edit play, it => it.pending.step is :slip(_) | :lean)

  // A light load crosses the awning on the left, and comes to the post.
  if play.pending.step == :lean { none } else { Teeter { play, level, saving } }
}

type Control = keyboard | slider | drag

// Returns once the hook is there, or the crane has slipped. A drag asks for one notch at a time,
// and more slowly than the hook can slide.
fn slide(edit play: Play, control: Control, toward: End, notch: Notch) {
  match control {
    :keyboard => play.hold(toward)
    :slider => play.aim_at(notch)
    :drag => repeat_until(
      edit play,
      it => it.aim == notch,
      (edit it) => {
        it.aim_at(it.aim + toward.direction)
        _ = it.advance(0.09)
      },
    )
  }

  _ = pass_until(edit play, it => it.game.stance.notch == notch or it.activity != :free)
  play.release(toward)
}

test "every control saves every teeter, up to its last moment" {
  teeter = each_teeter() else return
  var play = copy teeter.play
  _ = play.advance(0.88)
  slide(edit play, each(Control.all), teeter.saving, teeter.level)
  _ = play.advance(2.0)
  expect play.game.stance.floor == 1 and play.pending.step == :rest
}

test "a teeter that has had its time ends when the hook stops short or turns back" {
  teeter = each_teeter() else return
  var play = copy teeter.play
  short = teeter.level - teeter.saving.direction
  notches = (short - play.game.stance.notch).abs()

  // These are saved by their first notch, so there's no stopping short.
  if notches == 0 or play.pending.step == :slip(:snag) { return }
  _ = play.advance(0.88)
  control = each(Control.all)
  slide(edit play, control, teeter.saving, short)

  // One notch of the slider can't be told from the start of a drag, and has the same pause.
  if control == :slider and notches == 1 { _ = play.advance(0.08) }
  expect play.game.stance.floor == 1

  turns_back = each(false, true)
  if turns_back { play.aim_at(short - teeter.saving.direction) }
  _ = play.advance(if control == :drag and turns_back { 0.001 } else { 3.0 * frame })
  expect play.game.stance.floor == 0
}

// Plate II's birdcage waits just beyond the scaffolding at paces 25 to 29.
test "a load that's deep in scaffolding has time to come all the way out" {
  var play = Play(Chapter.terrace.plate())
  steer_until(edit play, it => it.game.home_count() == 3)
  play.aim_at(10)
  _ = pass_until(edit play, it => it.game.stance.pace <= 14)
  play.aim_at(14)
  _ = pass_until(edit play, it => it.game.stance.hook_pace() == 30)
  play.ask_to_lower()
  _ = play.advance(frame)
  play.aim_at(12)
  _ = pass_until(edit play, it => it.pending.step == :slip(:snag))
  _ = play.advance(0.88)

  (notch, floor) = each((10, 3), (11, 2))
  slide(edit play, each(Control.all), :tail, notch)
  _ = play.advance(0.2)
  expect play.game.stance.notch == notch and play.game.stance.floor == floor
}

test "a blocked hook gains no time, however hard it's dragged" {
  var play = Play(balcony(:crib, Floor(".=...", scaffolds: [2])))
  repeat_until(
    edit play,
    it => it.activity == :rising,
    (edit it) => {
      if it.game.carried is none { it.ask_to_lower() }
      it.aim_at(if it.game.stance.pace < 5 { 11 } else { 10 })
      _ = it.advance(frame)
    },
  )

  play.aim_at(7)
  _ = pass_until(edit play, it => it.pending.step == :slip(:edge))
  _ = play.advance(0.5)
  for _ in 0..42 {
    play.aim_at(14)
    _ = play.advance(frame)
  }

  expect play.game.stance.floor == 0
}

// On Plate III, the crane has just lifted the bookcase at notch 14, from floor 3's awning.
fn sinking_with_the_bookcase() -> Play {
  var play = Play(Chapter.seaside.plate())
  steer_until(edit play, it => it.game.home_count() == 3)
  play.aim_at(10)
  _ = pass_until(edit play, it => it.game.stance.pace <= 24)
  play.aim_at(14)
  _ = pass_until(edit play, it => it.game.stance.pace == 27)
  lift_and_go_on(edit play)
  _ = pass_until(edit play, it => it.pending.step == :slip(:awning))
  expect play.game.load() == :bookcase and play.game.stance.notch == 14
  expect play.game.stance.floor == 3 and play.game.stance.pace == 27
  play
}

test "a crane that stands on an awning that won't bear it gains no time" {
  var play = sinking_with_the_bookcase()
  _ = play.advance(0.6)
  if each(true, false) { play.hold(:tail) } else { play.aim_at(4) }
  expect_to_take(0.3, pass_until(edit play, it => it.game.stance.floor == 2))
}

// Presses Lower after 0.3 seconds, and then every second, until four have passed.
fn keep_lowering(edit play: Play) {
  _ = play.advance(0.3)
  for seconds in [1.0, 1.0, 1.0, 0.7] {
    play.ask_to_lower()
    _ = play.advance(seconds)
  }
}

test "pressing Lower every second doesn't keep the bookcase on the awning" {
  var play = sinking_with_the_bookcase()
  keep_lowering(edit play)
  expect play.game.stance.floor == 2 and play.game.load() == :bookcase
}

fn sighing_with_the_bathtub() -> Play {
  var play = Play(Chapter.cottage.plate())
  play.aim_at(5)
  play.ask_to_lower()
  _ = play.advance(0.5)
  play.aim_at(3)
  _ = pass_until(edit play, it => it.pending.step == :rise)
  play
}

test "pressing Lower every second doesn't keep a level crane from rising" {
  var play = sighing_with_the_bathtub()
  keep_lowering(edit play)
  expect play.game.stance.floor == 1
}

test "a sigh goes on from where it was, once the hook is up" {
  var play = sighing_with_the_bathtub()
  _ = play.advance(0.3)
  play.ask_to_lower()
  _ = play.advance(frame)
  _ = pass_until(edit play, it => it.activity == :free)
  expect_to_take(0.6, pass_until(edit play, it => it.activity == :rising))
}

type Hesitation = sigh | teeter | bare_teeter | sinking

fn each_hesitation() -> Play? {
  match each(Hesitation.all) {
    :sigh => each_sigh(Floor(".=..."))
    :teeter => each_teeter()?.play
    :bare_teeter => at_the_brink()
    :sinking => sinking_with_the_bookcase()
  }
}

test "however often it lowers for nothing, a crane hesitates 0.9 seconds in all with its hook up" {
  set_time_limit(120s)
  var play = each_hesitation() else return
  (floor, frames_apart) = (play.game.stance.floor, each(130, 80, 1))
  var time_up = 0.0, lowerings = 0, announcements = 0

  // A press on every frame makes for 90 lowerings, of about 70 frames each.
  for frames in 0..10_000 {
    if play.game.stance.floor != floor { break }
    if frames % frames_apart == 0 { play.ask_to_lower() }
    if play.activity == :free { time_up += frame }
    happenings = play.advance(frame)
    lowerings += happenings.count(it => it == :caught(:nothing))
    announcements += happenings.count(it => it is :sighed | :teetered)
    expect time_up < 0.9 + 1.5 * frame
  }

  expect play.game.stance.floor != floor and time_up >= 0.9 and lowerings > 0

  // A sigh is heard once, and a teeter was heard as it began.
  expect announcements == if play.activity == :rising { 1 } else { 0 }
}

test "a hesitation goes on only if the crane is due the same step when the hook is up" {
  var play = sinking_with_the_bookcase()
  play.aim_at(5)
  _ = play.advance(0.6)
  play.ask_to_lower()
  _ = pass_until(edit play, it => it.activity == :raising(:nothing))
  play.aim_at(4)
  _ = play.advance(0.1)
  expect play.game.next_step() == :rise

  (notch, floor, time_left) = each((5, 2, 0.3), (4, 4, 0.9))
  play.aim_at(notch)
  _ = pass_until(edit play, it => it.activity == :free)
  expect_to_take(time_left, pass_until(edit play, it => it.game.stance.floor == floor))
}

test "after a delivery, a lift or a favor, even the same teeter begins afresh" {
  var play = sighing_on(busy_ledge())
  _ = pass_until(edit play, it => it.activity == :rising)
  play.aim_at(1)
  _ = pass_until(edit play, it => it.pending.step == :slip(:edge))
  for outcome in [Catch.delivered(0), :lifted(1), :delivered(1), :favor(2)] {
    _ = play.advance(0.85)
    play.ask_to_lower()
    _ = play.advance(frame)
    expect play.activity == :lowering(outcome)

    // This keeps the crane from lingering, and can't move a hook that's at notch 1.
    tap(edit play, :tail)
    _ = pass_until(edit play, it => it.activity == :free)
  }

  expect_to_take(0.9, pass_until(edit play, it => it.game.stance.floor == 0))
}
