import ./balance { End, Notch, last_notch }
import ./crane { Stance }
import ./game { Game }
import ./playing { make_all_catches }
import ./routes

fn every_stance(building: Building) -> List<Stance> {
  var stances = List<Stance>()
  for floor in 0..=building.roof() {
    for pace in 0..building.paces() {
      for notch in 1..=last_notch { stances.push(Stance { floor, pace, notch }) }
    }
  }

  stances
}

// The stances from which an errand can't get home. This works backward from the window, so that it
// shares no search with the game.
fn dead_ends(building: Building, errand: Errand) -> List<Stance> {
  stances = every_stance(building)
  var ways_in = Map<Stance, List<Stance>>()
  for stance in stances {
    for next in routes.next_stances(stance, building, errand.thing) {
      ways_in.get_or_insert(next, []).push(stance)
    }
  }

  var pending = stances.filter(stance => stance.under_hook() == errand.home)
  var leads_home = Set.of(pending)
  while pending.pop() is some(stance) {
    earlier_stances = ways_in.get(stance) else continue
    for earlier in earlier_stances {
      if leads_home.has(earlier) { continue }
      leads_home.add(earlier)
      pending.push(earlier)
    }
  }

  stances.filter(stance => not leads_home.has(stance))
}

test "every thing can be carried home from anywhere on its building" {
  set_time_limit(120s)
  plate = each(Chapter.all).plate()
  for errand in plate.errands { expect dead_ends(plate.building, errand).first() == none }
}

test "every building can be finished without a favor" {
  var game = Game(each(Chapter.all).plate())
  make_all_catches(edit game)
  expect game.home_count() == game.plate.errands.size and game.favors == 0
}

type Blunder = slide(End, Notch) | wander(u8) | lower | turn_back

test "no blunder spoils a building" (chapter: Chapter, blunders: List<Blunder>) {
  set_time_limit(120s)
  var game = Game(chapter.plate())
  for blunder in blunders {
    match blunder {
      :slide(end, notches) => for _ in 0..notches { _ = game.slide(end) }
      :wander(steps) => for _ in 0..steps { game.step() }
      :lower => game.lower()
      :turn_back => game.turn_back()
    }
  }

  make_all_catches(edit game)
  expect game.is_finished()
}

test "each plate can be drawn as it's planned" {
  plate = each(Chapter.all).plate()
  floors = plate.building.floors
  expect floors[0].ledges.all(ledge => ledge == :stone)
  for errand in plate.errands {
    expect floors[errand.start.floor].ledges[errand.start.bay] == :stone
    expect errand.home.floor >= 1 and 0 <= errand.home.bay < plate.building.bays()
    expect plate.errands.count(other => other.thing == errand.thing) == 1
    expect plate.errands.count(other => other.start == errand.start) == 1
    expect plate.errands.count(other => other.home == errand.home) == 1
  }
}
