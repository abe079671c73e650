// How long a sigh or a teeter lasts, whatever is done with the hook meanwhile.
import ./book { Chapter }
import ./play { Play }
import ./samples { steer }

const frame = 0.01

// Returns how many seconds pass before it's so.
fn wait_until(edit play: Play, is_so: fn(Play) -> Bool) -> F64 {
  var time = 0.0
  while not is_so(play) {
    _ = play.advance(frame)
    time += frame
    expect time < 60.0
  }

  time
}

fn after_delivering(chapter: Chapter, count: Int) -> Play {
  var play = Play(chapter.plate())
  while play.game.home_count() < count {
    if play.activity == :free { steer(edit play) }
    _ = play.advance(0.1)
  }

  play
}

// On Plate I, a bare hook at notch 1 has just brought the crane to the left end of floor 2.
fn at_the_brink() -> Play {
  var play = after_delivering(:cottage, 2)
  play.aim_at(1)
  _ = wait_until(edit play, it => it.pending == :slip(:edge))
  expect play.game.stance.floor == 2 and play.game.stance.pace == 15
  play
}

test "a held key or the slider saves a teeter from notch 1, though it begins late" {
  var play = at_the_brink()
  _ = play.advance(each(0.0, 0.6))
  if each(true, false) { play.hold(:arm) } else { play.aim_at(14) }
  expect not play.advance(3.0).has(:slipped(:edge))
  expect play.game.stance.notch == 14 and play.game.stance.floor == 2 and play.game.stance.pace > 15
}

test "with no key, or the wrong one, a teeter lasts nine tenths of a second" {
  var play = at_the_brink()
  if each(false, true) { play.hold(:tail) }
  expect (wait_until(edit play, it => it.game.stance.floor == 1) - 0.9).abs() < 2.0 * frame
}

test "a key that's let go too soon keeps the crane up only until the hook stops" {
  var play = at_the_brink()
  _ = play.advance(0.6)
  play.hold(:arm)
  _ = wait_until(edit play, it => it.game.stance.notch == 8)
  play.release(:arm)
  expect play.game.stance.floor == 2
  expect play.advance(frame) == [:slipped(:edge)]
}
