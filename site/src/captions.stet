// What the naturalist says about the game.
import ./rules/balance { balancing_notch, heavier_end, plumb_line }
import ./rules/crane { Stance }
import ./rules/game { Catch, Game }
import ./rules/plate { Errand }
import ./rules/play { Activity, Happening }
import ./rules/ways { Exit }

pub const opening = "A juvenile, at the foot of a building, wondering."

// The fond caption for something that has just happened, if it deserves one.
pub fn remark(happening: Happening, game: Game) -> Text? {
  match happening {
    :caught(outcome) => remark_on_catch(outcome, game)
    :rose => "It goes still, sighs, and draws itself up."
    :snagged => "The bent arm snags on the scaffolding. It pretends to have been resting there."
    :slipped(:edge) => "It runs out of ledge. No crane has ever been hurt in this way."
    :slipped(:awning) => "The awning declines the weight, and the crane takes the hint."
    :slipped(:snag) => "It tugs at the scaffolding once too often, and is let gently down."
    :slid | :stepped | :sighed | :teetered => none
  }
}

// The caption of the latest sketch.
pub fn sketched_remark(game: Game) -> Text {
  remark_on_catch(game.latest_sketch().cause else return opening, game)
}

fn remark_on_catch(outcome: Catch, game: Game) -> Text {
  errands = game.plate.errands
  match outcome {
    :lifted(i) =>
      "It takes up the {errands[i].thing.label} for {errands[i].owner}, and is fond of it at once."
    :favor(i) =>
      "The neighbors float the {errands[i].thing.label} over, and never mention it again."
    :delivered(i) => errands[i].homecoming
    :nothing if game.carried is not none => "It will let go only from above the right window."
    :nothing if errands[errands.size - 1].start == game.stance.under_hook() =>
      "That one stays under its dust sheet until the others are home."
    :nothing => "It dabbles, and finds nothing."
  }
}

pub fn tally(game: Game) -> Text { "{game.home_count()} of {game.plate.errands.size} home" }

// The plumb line, in words.
pub fn reading(game: Game, activity: Activity) -> Text {
  spec heavier = heavier_end(game.load(), game.stance.notch)

  // Whatever the crane is doing, the words name its heavier end, or call it level if it has none.
  claim result.starts_with("Level") == (heavier is none)
  claim (result.starts_with("Arm heavier") or result.ends_with("far out")) == (heavier == :arm)
  claim (result.starts_with("Tail heavier") or result.ends_with("close in")) == (heavier == :tail)

  // A level crane is said to be rising, or to have nothing to grip, only when that's so.
  spec overhead = game.plate.building.ledge(game.stance.floor + 1, game.stance.pace)
  claim if heavier is none {
    match (activity, overhead) {
      (:rising, _) => result == "Level, and rising"
      (_, :stone) => result == "Level"
      else => result == "Level, but nothing to grip"
    }
  }

  // Sliding a load by the notches that are named, against the way that's named, makes it level.
  claim if game.load() is some(thing) {
    match game.stance.notch - balancing_notch(thing) {
      0 => heavier is none
      1 => result == "1 notch too far out"
      -1 => result == "1 notch too close in"
      beyond if beyond > 0 => result == "{beyond} notches too far out"
      beyond => result == "{-beyond} notches too close in"
    }
  }

  // No slide makes a bare hook level, so it's given no count.
  claim if game.carried is none { result is "Arm heavier, no load" | "Tail heavier, no load" }

  quarters = plumb_line(game.load(), game.stance.notch)
  if quarters == 0 {
    // The game is already a floor up while the rise is being shown, and may have nothing more to
    // grip.
    if activity == :rising { return "Level, and rising" }
    return if game.stance.has_grip(game.plate.building) {
      "Level"
    } else {
      "Level, but nothing to grip"
    }
  }

  if game.carried is none {
    return if quarters > 0 { "Arm heavier, no load" } else { "Tail heavier, no load" }
  }

  notches = (quarters.abs() / 4).with_noun("notch", "notches")
  if quarters > 0 { "{notches} too far out" } else { "{notches} too close in" }
}

// What the crane should do next, danger aside. Errands are named by their positions in the list.
// There's `no_way_home` only on a building that can't be finished, which none of the book's is.
type Plan = fetch(Int) | ask_for_favor | deliver(Int) | detour(Exit) | no_way_home

// What to do next. `route` is the game's own, which the page already has for its pencil.
pub fn advice(game: Game, activity: Activity, route: List<Stance>?) -> Text {
  if game.is_finished() { return game.plate.ending }
  plan = plan_for(game, route)

  // A warning wins, unless it's of the very snag that the plan is to tug at.
  is_tugging_as_told = plan == :detour(:slip(:snag)) and game.next_step() == :slip(:snag)
  if not is_tugging_as_told and warning(game, activity) is some(words) { return words }

  match plan {
    :fetch(i) => fetching_advice(game.plate.errands[i], game.stance)
    :ask_for_favor =>
      "Nothing is within reach. Turn back, or lower the hook and the neighbors will help."
    :deliver(i) => delivery_advice(game.plate.errands[i], game.stance)
    :detour(exit) => "There's no straight way from here. {exit_advice(exit)}"
    :no_way_home => "There's no straight way from here."
  }
}

fn plan_for(game: Game, route: List<Stance>?) -> Plan {
  errand = game.carried else {
    goal = route?.last()?.under_hook()
    return :fetch(game.plate.errands.find_where(it => goal == it.start) else return :ask_for_favor)
  }

  // The route may take a shortcut where there's a straight way too, so this searches the floor.
  (building, load) = (game.plate.building, game.load())
  if ways.is_straight(game.stance, game.plate.errands[errand].home, building, load) {
    return :deliver(errand)
  }

  detour = route else return :no_way_home
  :detour(ways.first_exit(detour, building, load) else panic("a route along one floor is straight"))
}

fn warning(game: Game, activity: Activity) -> Text? {
  match game.next_step() {
    :tug | :slip(:snag) if game.load() is some(thing) and thing.is_heavy() =>
      "Slide the hook in! On the arm's yellow half, this load will pass the scaffolding."
    :tug | :slip(:snag) =>
      "Slide the hook in! This load is too light to pass, so find a way round by another floor."
    :slip(:edge) if activity.is_halted() => "It will teeter when it goes on. Tip it the other way!"
    :slip(:edge) => "It teeters at the edge. To save it, tip it the other way!"
    :slip(:awning) => "That awning won't bear this load!"
    :rise | :rest | :lean | :shuffle(_) => none
  }
}

fn fetching_advice(errand: Errand, stance: Stance) -> Text {
  if errand.start == stance.under_hook() {
    return "Lower the hook now, to lift the {errand.thing.label}."
  }

  // A bare hook can't climb, so a thing that it can reach is never above it.
  floors_down = stance.floor - errand.start.floor
  if floors_down > 0 {
    distance = floors_down.with_noun("floor", "floors")
    return "The {errand.thing.label} waits {distance} down. To descend, walk off an edge."
  }

  "Slide the hook over the {errand.thing.label}. Near the tip, it walks the crane to the right."
}

fn delivery_advice(errand: Errand, stance: Stance) -> Text {
  floors_up = errand.home.floor - stance.floor
  distance = floors_up.abs().with_noun("floor", "floors")
  if floors_up > 0 {
    return "Take it {distance} up. To climb, bring the plumb line to its mark beneath a stone ledge."
  }

  if floors_up < 0 {
    return "Take it {distance} down. To descend, walk off an edge."
  }

  if errand.home == stance.under_hook() {
    return "Lower the hook now, to give it to {errand.owner}."
  }

  side = if errand.home.bay > stance.under_hook().bay { "right" } else { "left" }
  "Bring the hook above {errand.owner}, to the {side}."
}

table exit_advice(exit: Exit) -> Str {
  :rise          => "Climb a floor first."
  :slip(:edge)   => "Walk off an edge."
  :slip(:awning) => "Step onto an awning, and let it give way."
  :slip(:snag)   => "Tug at the scaffolding until it slips."
}
