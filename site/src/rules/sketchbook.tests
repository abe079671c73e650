// Sketches, as they're made, turned back to and reopened.
import ./book { Chapter }
import ./crane { Stance }
import ./game { Game }
import ./play { Play }
import ./playing {
  Touch, after_catches, lift_and_go_on, make_all_catches, make_next_catch, pass_until, steer,
  steer_until, step_until,
}

test "turning back undoes a shuffle, then the aquarium's lift, and then nothing" {
  var play = Play(Chapter.townhouse.plate())
  play.aim_at(14)
  _ = pass_until(edit play, it => it.game.next_catch() != :nothing, frame_time: 0.02)
  lifted_at = copy play.game.stance
  lift_and_go_on(edit play)
  _ = play.advance(1.8)
  expect lifted_at.notch == 14 and play.game.stance.pace > lifted_at.pace + 2

  play.turn_back()
  expect play.game.stance == lifted_at and play.game.load() == :aquarium
  for _ in 0..2 {
    play.turn_back()
    expect play.game.stance == Stance { floor: 0, pace: 0, notch: 4 }
    expect play.game == Game(Chapter.townhouse.plate())
  }
}

test "a sketch has the notch of its catch, though the hook slides on in the same frame" {
  var play = Play(Chapter.cottage.plate())
  play.aim_at(5)
  play.ask_to_lower()
  _ = play.advance(0.25)
  play.aim_at(14)
  _ = play.advance(0.25)
  expect play.game.stance.notch > 6 and play.game.latest_sketch().stance.notch == 5
}

test "a finished plate can't be turned back" {
  var play = Play(Chapter.cottage.plate())
  steer_until(edit play, it => it.game.is_finished())
  finished = copy play
  play.turn_back()
  expect play == finished
}

type Touches = List<Touch> where it.size <= 16

type Glimpse { stance: Stance, carried: Int?, is_home: List<Bool>, favors: Int }

fn glimpse(game: Game) -> Glimpse {
  Glimpse { stance: game.stance, carried: game.carried, is_home: game.is_home, favors: game.favors }
}

// A play, and a plain model of its sketchbook that's kept by watching each tick.
type Watched { play: Play, seen: List<Glimpse> }

fn Watched.new(chapter: Chapter, touches: [Touch]) -> Watched {
  play = Play(chapter.plate())
  var watched = Watched { seen: [glimpse(play.game)], play }
  for touch in touches { watched.make(touch) }
  watched
}

fn Watched.make(edit self, touch: Touch) {
  if touch is :play_well(_) { @play.release_all() }
  if touch == :turn_back {
    @turn_back()
  } else {
    touch.make(edit @play, (edit play, frames) => watch(edit play, frames, edit @seen))
  }

  expect @play.game.sketches.size == @seen.size
}

fn watch(edit play: Play, frames: Int, edit seen: List<Glimpse>) {
  for _ in 0..5 * frames {
    load = copy play.game.carried
    _ = play.advance(0.02)
    if play.game.carried != load { seen.push(glimpse(play.game)) }
  }
}

fn Watched.turn_back(edit self) {
  if @play.game.is_finished() { return }
  if @seen.size > 1 and @seen.last() == glimpse(@play.game) { _ = @seen.pop() }
  @play.turn_back()
  expect @seen.last() == glimpse(@play.game)

  // Nothing is left to slide or lower the hook, or to cut a sigh or a teeter short.
  var left_alone = copy @play
  _ = left_alone.advance(0.85)
  expect left_alone.activity == :free and left_alone.game.stance.notch == @play.game.stance.notch
  expect left_alone.game.sketches == @play.game.sketches
}

test "turning back gives each moment of the climb, and it can be finished from them all" (
  chapter: Chapter,
  touches: Touches,
) {
  set_time_limit(180s)
  var watched = Watched(chapter, touches)
  for _ in 0..=watched.seen.size {
    watched.turn_back()
    var game = copy watched.play.game
    make_all_catches(edit game)
    expect game.is_home.all(is_done => is_done)
  }
}

test "any climb that isn't finished reopens at its latest sketch" (
  chapter: Chapter,
  touches: Touches,
) {
  set_time_limit(180s)
  watched = Watched(chapter, touches)
  reopened = Game.reopen(chapter.plate(), watched.play.game.sketches)
  expect reopened.map(glimpse)
    == if watched.play.game.is_finished() { none } else { watched.seen.last() }
}

test "a climb reopens after each catch but its last, and only on a plate that it fits" {
  set_time_limit(120s)
  chapter = each(Chapter.all)
  var game = Game(chapter.plate())
  for _ in 0..2 * game.plate.errands.size {
    make_next_catch(edit game)
    for other in Chapter.all {
      // Plates II and III have their first things in one place, so their first lifts look the same.
      is_alike = game.sketches.size == 2 and [chapter, other].all(it => it is :terrace | :seaside)
      fits = (other == chapter or is_alike) and not game.is_finished()
      expect Game.reopen(other.plate(), game.sketches).map(glimpse)
        == if fits { some(glimpse(game)) } else { none }
    }
  }

  expect game.is_finished()
}

test "a climb reopens on an awning that's about to give way" {
  var game = after_catches(:seaside, 6)
  while game.slide(:tail) {}
  step_until(edit game, it => it.stance.pace <= 27)
  while game.slide(:arm) {}
  step_until(edit game, it => it.stance.pace >= 27)
  game.lower()
  expect game.load() == :bookcase and game.next_step() == :slip(:awning)
  expect Game.reopen(game.plate, game.sketches) == game
}

test "a climb doesn't reopen if any of its sketches is damaged" {
  set_time_limit(120s)
  var sketches = copy after_catches(:terrace, 4).sketches
  at = each(0..5)
  match each(0..12) {
    0 => sketches[at].stance.floor = each(9, 4, -1, Int.max_value())
    1 => sketches[at].stance.pace = each(40, -1, Int.max_value(), Int.min_value())
    2 => sketches[at].is_home = [false, false, false, true]
    3 => sketches[at].is_home[2] = true
    4 => sketches[at].is_home.push(false)
    5 => sketches[at].is_home = []
    6 => sketches[at].carried = each(2, 4, -1)
    7 => sketches[at].favors = each(1, -1)
    8 => sketches[at].cause = :lifted(9)
    9 => _ = sketches.remove(min(at, 3))
    10 => sketches.insert(at, copy sketches[at])
    else => sketches.clear()
  }

  expect Game.reopen(Chapter.terrace.plate(), sketches) is none
}

test "a climb doesn't reopen in the air, or where the crane couldn't have got to" {
  // From pace 14, a hook at notch 11 is over Mrs. Adeyemi's window, but there's no ledge.
  var in_the_air = copy after_catches(:cottage, 4).sketches
  in_the_air[4].stance = Stance { floor: 2, pace: 14, notch: 11 }
  expect Game.reopen(Chapter.cottage.plate(), in_the_air) is none

  // A bare hook can't climb to the armchair.
  var too_soon = copy after_catches(:cottage, 3).sketches
  too_soon.remove_range(1, 3)
  too_soon[1].is_home[0] = false
  expect Game.reopen(Chapter.cottage.plate(), too_soon) is none
}
