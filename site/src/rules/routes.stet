// Finds the ways that a crane can go, by trying the same moves that a player has.
import ./balance { End, last_notch }
import ./building { Building, Place }
import ./crane { Stance }
import ./things { Thing }

// The stances that are one slide or one step away.
pub fn next_stances(stance: Stance, building: Building, load: Thing?) -> List<Stance> {
  var found = End.all.filter_map(end => stance.slid(end, building, load))
  found.push(stance.stepped(building, load))
  found
}

// Numbers each of a building's stances, from 0 up to `stance_count`.
pub fn stance_number(stance: Stance, building: Building) -> Int {
  (stance.floor * building.paces() + stance.pace) * last_notch + stance.notch - 1
}

pub fn stance_count(building: Building) -> Int {
  building.floors.size * building.paces() * last_notch
}

// A shortest run of stances that begins with `start`, and ends with the hook over `goal`.
pub fn find(start: Stance, goal: Place, building: Building, load: Thing?) -> List<Stance>? {
  var came_from: List<Stance?> = List.filled(stance_count(building), none)
  var queue = Deque<Stance>()
  queue.push_back(start)
  while queue.pop_front() is some(stance) {
    if stance.under_hook() == goal { return trace_back(stance, came_from, building) }
    for next in next_stances(stance, building, load) {
      number = stance_number(next, building)
      if next == start or came_from[number] is not none { continue }
      came_from[number] = stance
      queue.push_back(next)
    }
  }

  none
}

fn trace_back(end: Stance, came_from: [Stance?], building: Building) -> List<Stance> {
  var route: List<Stance> = [end], stance = end
  while came_from[stance_number(stance, building)] is some(earlier) {
    route.push(earlier)
    stance = earlier
  }

  route.reversed()
}
