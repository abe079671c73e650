import ./rules/balance { End, Notch }
import ./rules/book { Chapter }
import ./rules/building { Floor }
import ./rules/crane { Step }
import ./rules/game { put }
import ./rules/playing { after_catches, make_next_catch, move_to, repeat_until, step_until }
import ./rules/samples { balcony, cottage }
import ./rules/things { Thing }

fn advice_for(game: Game) -> Text { advice(game, :free, game.route()) }

test "the reading and the advice follow a delivery" {
  var game = Game(cottage())
  expect reading(game, :free) == "Tail heavier, no load"
  expect advice_for(game) == "Lower the hook now, to lift the bathtub."

  game.lower()
  expect reading(game, :free) == "1 notch too far out"
  expect advice_for(game).starts_with("Take it 1 floor up.")

  for _ in 0..10 { game.step() }
  _ = game.slide(:tail)
  expect reading(game, :free) == "Level"
  game.step()
  expect advice_for(game) == "Bring the hook above Ada, to the left."

  game.step()
  expect reading(game, :free) == "Level, but nothing to grip"
  expect advice_for(game).starts_with("Take it 1 floor down.")
  for _ in 0..2 { _ = game.slide(:tail) }
  expect reading(game, :free) == "2 notches too close in"
}

test "a hook that comes up empty says why" {
  var game = Game(cottage())
  _ = game.slide(:arm)
  expect remark_on_catch(:nothing, game).contains("dust sheet")
  for _ in 0..5 { _ = game.slide(:arm) }
  expect remark_on_catch(:nothing, game) == "It dabbles, and finds nothing."
}

test "a snagged crane is told how to get by, and the advice works" {
  var game = Game(cottage())
  game.lower()
  for _ in 0..4 { _ = game.slide(:arm) }
  game.step()
  expect advice_for(game).starts_with("Slide the hook in!")
  _ = game.slide(:tail)
  for _ in 0..14 { game.step() }
  expect game.stance.pace == 15
}

test "once the lemon tree is home, the crane is sent down to the street for the aquarium" {
  game = after_catches(:townhouse, 2)
  expect game.stance.floor == 1 and game.home_count() == 1
  expect advice_for(game) == "The aquarium waits 1 floor down. To descend, walk off an edge."
}

const will_pass =
  "Slide the hook in! On the arm's yellow half, this load will pass the scaffolding."

const too_light =
  "Slide the hook in! This load is too light to pass, so find a way round by another floor."

fn slide_and_wander(edit game: Game, notch: Notch) {
  while game.stance.notch != notch {
    if not game.slide(if notch > game.stance.notch { :arm } else { :tail }) { break }
  }

  step_until(edit game, it => it.next_step() is not :shuffle(_))
}

fn snagged_with_first_thing(chapter: Chapter) -> Game {
  var game = after_catches(chapter, 1)
  slide_and_wander(edit game, 14)
  expect game.next_step() == :tug
  game
}

test "the snagged bicycle is said to be too light to pass" {
  game = snagged_with_first_thing(:seaside)
  expect game.load() == :bicycle and advice_for(game) == too_light
}

test "the snagged piano is said to pass on the yellow half, and does" {
  var game = snagged_with_first_thing(:terrace)
  expect game.load() == :piano and advice_for(game) == will_pass
  slide_and_wander(edit game, 7)
  expect game.stance.pace == 39
}

test "at a snag, a load is sent to the yellow half exactly when that gets it past" {
  (thing, floor) = (each(Thing.all), each(0, 1))
  var plate = balcony(thing, Floor("====="))
  plate.building.floors[floor].scaffolds = [3]

  // With stone to climb to on this side, the advice is never to tug.
  plate.building.floors[2].ledges[0] = :stone
  var game = Game(plate)
  game.lower()
  slide_and_wander(edit game, balancing_notch(thing))
  if floor == 1 { game.step() }
  slide_and_wander(edit game, 14)
  expect game.next_step() == if floor == 0 { :tug } else { :slip(:snag) }

  var gets_past = false
  for notch in 1..=7 {
    var trial = copy game
    slide_and_wander(edit trial, notch)
    if trial.stance.pace >= 20 { gets_past = true }
  }

  expect advice_for(game).contains("yellow half") == gets_past
  expect advice_for(game).contains("too light to pass") == not gets_past
}

// The scaffolding on Plate II's floor 3 is at paces 25 to 29.
test "the birdcage backs through scaffolding on the red half" {
  var game = after_catches(:terrace, 7)
  expect game.load() == :birdcage and game.stance.hook_pace() >= 30
  slide_and_wander(edit game, 8)
  expect game.stance == Stance { floor: 3, pace: 10, notch: 8 }
}

// The errands before this one are home, and it's on the hook.
fn carrying(chapter: Chapter, thing: Thing) -> Game {
  var game = Game(chapter.plate())
  repeat_until(edit game, it => it.load() == thing, make_next_catch)
  game
}

test "the stove is warned of Plate III's awning at the last pace before it" {
  var game = carrying(:seaside, :stove)
  put(edit game, 1, 26, 2)
  expect advice_for(game).starts_with("Take it 1 floor up.")
  game.step()
  expect game.stance.pace == 25 and advice_for(game) == "That awning won't bear this load!"
}

const no_straight_way = "There's no straight way from here."
const tug = "{no_straight_way} Tug at the scaffolding until it slips."

test "the telescope is tugged down from floor 7, where there's no edge" {
  var game = carrying(:observatory, :telescope)
  put(edit game, 7, 7, 8)
  expect advice_for(game) == tug
  slide_and_wander(edit game, 9)
  expect game.next_step() == :slip(:snag) and advice_for(game) == tug
  game.step()
  expect advice_for(game) == "Lower the hook now, to give it to Professor Ito."
}

test "with no stone to reach, or a gap before the owner, the advice is how to leave the floor" {
  (chapter, thing, (floor, pace, notch), words) = each(
    (Chapter.warehouse, Thing.bicycle, (3, 37, 4), "Walk off an edge."),
    (Chapter.warehouse, Thing.bathtub, (5, 6, 4), "Step onto an awning, and let it give way."),
    (Chapter.townhouse, Thing.aquarium, (2, 0, 4), "Climb a floor first."),
  )
  var game = carrying(chapter, thing)
  put(edit game, floor, pace, notch)
  expect advice_for(game) == "{no_straight_way} {words}"
}

test "where a load can't get home at all, the advice names no way" {
  var plate = balcony(:crib, Floor("....="))
  plate.building.floors[0].scaffolds = [3]
  var game = Game(plate)
  game.lower()
  expect game.route() is none and advice_for(game) == "There's no straight way from here."
}

// Tries every slide and step from here, and says whether that comes about before the floor is left.
fn can_get_to(game: Game, is_there: fn(Game) -> Bool) -> Bool {
  var trial = copy game, tried = Set<Stance>(), untried: List<Stance> = [game.stance]
  while untried.pop() is some(stance) {
    if stance.floor != game.stance.floor or tried.has(stance) { continue }
    tried.add(stance)
    for slide in [some(End.tail), some(End.arm), none] {
      put(edit trial, stance.floor, stance.pace, stance.notch)
      if is_there(trial) { return true }
      if slide is some(end) { _ = trial.slide(end) } else { trial.step() }
      untried.push(trial.stance)
    }
  }

  false
}

// The step that some advice asks for, or none if it asks only for the hook to be over the owner.
fn step_named_by(words: Str) -> Step? {
  if words.ends_with("beneath a stone ledge.") or words.ends_with("Climb a floor first.") {
    return :rise
  }

  if words.ends_with("alk off an edge.") { return :slip(:edge) }
  if words.ends_with("Step onto an awning, and let it give way.") { return :slip(:awning) }
  if words == tug { :slip(:snag) } else { none }
}

fn can_take(game: Game, step: Step?) -> Bool {
  can_get_to(game, it => if step is none {
    it.next_catch() != :nothing
  } else {
    it.next_step() == step
  })
}

fn step_off_floor_along(game: Game, route: [Stance]) -> Step? {
  var follower = copy game
  for next in route {
    if next.floor != game.stance.floor { return follower.next_step() }
    move_to(edit follower, next)
  }

  none
}

fn expect_a_way_that_is_there(game: Game) {
  route = game.route() else panic("every thing can be carried home")
  words = advice(game, :free, route)
  floors_up = route[route.size - 1].floor - game.stance.floor
  straight: Step? = if floors_up > 0 { :rise } else if floors_up < 0 { :slip(:edge) } else { none }
  is_straight = can_take(game, straight)
  wanted = if is_straight { straight } else { step_off_floor_along(game, route) }

  is_tugging = wanted == :slip(:snag) and game.next_step() == :slip(:snag)
  if game.next_step() is :slip(_) | :tug and not is_tugging {
    expect words == warning(game, :free)
    return
  }

  expect (game.stance, words, can_take(game, step_named_by(words))) == (game.stance, words, true)
  expect step_named_by(words) == wanted and words.starts_with(no_straight_way) == not is_straight
  if game.plate.title is "Pudding Lane" | "Bellwether Terrace" { expect is_straight }
}

test "from every ledge, with every load, the advice names a way that can be taken" {
  set_time_limit(5m)
  chapter = each(Chapter.all)
  building = chapter.plate().building
  for errand in chapter.plate().errands {
    var game = carrying(chapter, errand.thing)
    for floor in 0..=building.roof() {
      for bay in 0..building.bays() {
        if building.floors[floor].ledges[bay] == :gap { continue }
        for (pace, notch) in [(0, 1), (2, balancing_notch(errand.thing)), (4, 12)] {
          put(edit game, floor, 5 * bay + pace, notch)
          expect_a_way_that_is_there(game)
        }
      }
    }
  }
}

fn expect_true_advice(game: Game) {
  if game.is_finished() or game.next_step() is :slip(_) | :tug { return }
  route = game.route()
  words = advice(game, :free, route)
  expect words.contains("the neighbors will help") == (game.next_catch() is :favor(_))
  goal = route?.last()?.under_hook() else return

  expect words.starts_with("Lower the hook now") == (goal == game.stance.under_hook())
  if game.carried is not none {
    expect_a_way_that_is_there(game)
    if words.starts_with(no_straight_way) { return }
  }

  floors_up = goal.floor - game.stance.floor
  distance = floors_up.abs().with_noun("floor", "floors")
  expect words.contains(" {distance} up.") == (floors_up > 0)
  expect words.contains(" {distance} down.") == (floors_up < 0)
}

// Lingering and waiting change the warning at an edge, and no other advice.
fn expect_advice_while_still(game: Game) {
  route = game.route()
  usual = advice(game, :free, route)
  for activity in [Activity.lingering(:delivered(0)), :waiting_with_load] {
    expect advice(game, activity, route)
      == if usual.starts_with("It teeters at the edge.") {
        "It will teeter when it goes on. Tip it the other way!"
      } else {
        usual
      }
  }
}

type Move = slide(End, Notch) | wander(u8) | lower | make_next_catch
type Moves = List<Move> where it.size <= 30

test "wherever the crane gets to, the advice says which floor to go to, and when to lower" (
  chapter: Chapter,
  moves: Moves,
) {
  set_time_limit(120s)
  var game = Game(chapter.plate())
  for move in moves {
    match move {
      :slide(end, notches) => for _ in 0..notches { _ = game.slide(end) }
      :wander(steps) => for _ in 0..steps { game.step() }
      :lower => game.lower()
      :make_next_catch => make_next_catch(edit game)
    }

    expect_true_advice(game)
    expect_advice_while_still(game)
  }
}
