// Finds the ways that a crane can go, by trying the same moves that a player has.
import ./balance { End, last_notch }
import ./building { Building, Place }
import ./crane { Stance }
import ./things { Thing }

part proofs/routes

// Whether one slide or one step takes a crane from the first stance to the second.
pub spec fn is_move(from: Stance, to: Stance, building: Building, load: Thing?) -> Bool {
  opaque

  claim if result { from.is_on(building) and to.is_on(building) }

  from.is_on(building)
    and (from.slid(:tail, building, load) == to
      or from.slid(:arm, building, load) == to
      or from.stepped(building, load) == to)
}

pub spec fn is_route(
  route: [Stance],
  start: Stance,
  goal: Place,
  building: Building,
  load: Thing?,
) -> Bool {
  route.size > 0
    and route[0] == start
    and route[route.size - 1].under_hook() == goal
    and every i in 1..route.size { is_move(route[i - 1], route[i], building, load) }
}

// Whether any run of moves, however long, brings the hook over `goal`.
pub spec fn can_reach(start: Stance, goal: Place, building: Building, load: Thing?) -> Bool {
  any route: List<Stance> { is_route(route, start, goal, building, load) }
}

// The stances that are one slide or one step away.
pub fn next_stances(stance: Stance, building: Building, load: Thing?) -> List<Stance> {
  proved require stance.is_on(building)
  claim every next: Stance { result.has(next) == is_move(stance, next, building, load) }

  var found = End.all.filter_map(end => stance.slid(end, building, load))
  found.push(stance.stepped(building, load))
  found
}

// Numbers each of a building's stances, from 0 up to `stance_count`.
pub fn stance_number(stance: Stance, building: Building) -> Int {
  claim result == slot(stance, building)

  (stance.floor * building.paces() + stance.pace) * last_notch + stance.notch - 1
}

pub fn stance_count(building: Building) -> Int {
  building.floors.size * building.paces() * last_notch
}

// A shortest run of stances that begins with `start`, and ends with the hook over `goal`.
pub fn find(start: Stance, goal: Place, building: Building, load: Thing?) -> List<Stance>? {
  proved require start.is_on(building)
  claim if result is some(route) { is_route(route, start, goal, building, load) }
  claim (result is not none) == can_reach(start, goal, building, load)

  var came_from: List<Stance?> = List.filled(stance_count(building), none)
  var queue = Deque<Stance>()
  queue.push_back(start)
  while queue.pop_front() is some(stance) {
    // Each link is a real move, so a route that's traced back can be played.
    invariant links_are_moves(came_from, start, building, load)

    // A stance leaves the queue only once it's explored, so an empty queue means there's no route.
    invariant every it: Stance {
      if is_seen(it, came_from, start, building) and not queue.items().has(it) {
        is_explored(it, came_from, start, goal, building, load)
      }
    }

    if stance.under_hook() == goal {
      route = trace_back(stance, came_from, building)
      proof links_make_a_route(route, came_from, start, goal, building, load)
      return route
    }

    neighbors = next_stances(stance, building, load)
    for at, next in neighbors {
      invariant links_are_moves(came_from, start, building, load)
      invariant is_seen(stance, came_from, start, building)
      invariant every it in queue.items() { is_seen(it, came_from, start, building) }
      invariant every i in 0..at { is_seen(neighbors[i], came_from, start, building) }
      invariant every it: Stance {
        if is_seen(it, came_from, start, building) and not queue.items().has(it) and it != stance {
          is_explored(it, came_from, start, goal, building, load)
        }
      }

      prove is_move(stance, next, building, load)
      number = stance_number(next, building)
      if next == start or came_from[number] is not none { continue }
      came_from[number] = stance
      queue.push_back(next)
    }
  }

  proof no_way_out(came_from, start, goal, building, load)
  none
}

fn trace_back(end: Stance, came_from: [Stance?], building: Building) -> List<Stance> {
  claim follows_links(result, came_from, building) and result.last() == end

  var route: List<Stance> = [end], stance = end
  while came_from[stance_number(stance, building)] is some(earlier) {
    invariant route.size > 0 and route[0] == end and route[route.size - 1] == stance
    invariant every i in 1..route.size { link(route[i - 1], came_from, building) == route[i] }

    route.push(earlier)
    stance = earlier
  }

  route.reversed()
}
