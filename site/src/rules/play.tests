import ./book { Chapter }
import ./samples { cottage }

fn holding_bathtub() -> Play {
  var play = Play(cottage())
  play.ask_to_lower()
  _ = play.advance(0.8)
  play
}

test "a tap slides one notch, and a hold slides to the end" {
  var play = Play(cottage())
  play.hold(:arm)
  _ = play.advance(0.1)
  play.release(:arm)
  _ = play.advance(1.0)
  expect play.game.stance.notch == 5

  play.hold(:tail)
  _ = play.advance(1.0)
  expect play.game.stance.notch == 1
}

test "letting go of one key doesn't stop the other" {
  var play = Play(cottage())
  play.hold(:tail)
  play.hold(:arm)
  play.release(:tail)
  _ = play.advance(1.5)
  expect play.game.stance.notch == 14
}

test "a level crane goes still, sighs and then rises" {
  var play = holding_bathtub()
  play.aim_at(3)
  at_first = play.advance(0.1)
  pace = play.pace()
  meanwhile = play.advance(0.7)
  at_last = play.advance(0.2)
  expect at_first == [:slid] and meanwhile == [:sighed] and at_last == [:rose]
  expect play.game.stance.floor == 1 and play.pace() == pace
}

test "a hook that only passes the point of balance doesn't raise the crane" {
  var play = holding_bathtub()
  play.aim_at(1)
  happenings = play.advance(5.0)
  expect play.game.stance.floor == 0 and not happenings.has(:sighed)
}

test "a crane that teeters can be saved" {
  var play = holding_bathtub()
  play.aim_at(3)
  _ = play.advance(1.2)
  play.aim_at(6)
  while play.pending != :slip(:edge) { _ = play.advance(0.1) }

  is_saved = each(true, false)
  if is_saved { play.aim_at(2) }
  _ = play.advance(2.0)
  expect play.game.stance.floor == (if is_saved { 1 } else { 0 })
}

test "a sliding hook catches what it passes over, and a second press adds nothing" {
  var play = Play(Chapter.cottage.plate())
  play.aim_at(each(8, 14))
  play.ask_to_lower()
  _ = play.advance(0.3)
  play.ask_to_lower()
  happenings = play.advance(3.0)
  expect happenings.filter(it => it is :caught(_)) == [:caught(:lifted(0))]
}

test "a press while the hook is coming up counts, if there's something to catch" {
  var play = Play(Chapter.cottage.plate())
  play.ask_to_lower()
  _ = play.advance(0.4)
  play.aim_at(5)
  _ = play.advance(0.1)
  expect play.activity == :raising(:nothing)
  play.ask_to_lower()
  _ = play.advance(1.0)
  expect play.game.load() == :bathtub
}

// Does what the route says to do next, as a player with quick hands would.
fn steer(edit play: Play) {
  route = play.game.route() else return play.ask_to_lower()
  here = play.game.stance
  slides = route.find_where(it => it.pace != here.pace or it.floor != here.floor) else route.size
  play.aim_at(route[slides - 1].notch)
  if route.size == 1 { play.ask_to_lower() }
}

test "every building can be finished in real time, without a favor" {
  set_time_limit(120s)
  var play = Play(each(Chapter.all).plate())
  for _ in 0..6000 {
    if play.game.is_finished() { break }
    if play.activity == :free { steer(edit play) }
    _ = play.advance(0.1)
  }

  expect play.game.is_finished() and play.game.favors == 0
}
