// What a crane can do without leaving its floor, and how a route leaves it.
import ./building { Building, Place }
import ./crane { Mishap, Stance }
import ./routes { is_move, next_stances }
import ./things { Thing }

// Whether the crane can make for `goal` without first leaving its floor. It rises for a goal above,
// walks off an edge for one below, and otherwise brings its hook over it.
pub fn is_straight(start: Stance, goal: Place, building: Building, load: Thing?) -> Bool {
  proved require start.is_on(building)

  along_floor(start, building, load).any(stance => {
    if goal.floor == start.floor { return stance.under_hook() == goal }
    stance.next_step(building, load) == if goal.floor > start.floor { :rise } else { :slip(:edge) }
  })
}

// Every stance that slides and steps lead to, without a change of floor.
fn along_floor(start: Stance, building: Building, load: Thing?) -> List<Stance> {
  proved require start.is_on(building)
  claim is_grown_from(start, result, building, load)
  claim every i in 0..result.size { has_all_moves_from(result[i], result, building, load) }

  var found: List<Stance> = [start], seen = Set.of([start]), explored = 0
  while explored < found.size {
    invariant is_grown_from(start, found, building, load) and 0 <= explored <= found.size
    invariant every it in seen { found.has(it) }
    invariant every i in 0..explored { has_all_moves_from(found[i], found, building, load) }

    stance = found[explored]
    neighbors = next_stances(stance, building, load)
    for at, next in neighbors {
      invariant is_grown_from(start, found, building, load)
      invariant every i in 0..at { neighbors[i].floor != start.floor or found.has(neighbors[i]) }

      prove is_move(stance, next, building, load)
      if next.floor != start.floor or seen.has(next) { continue }
      seen.add(next)
      found.push(next)
    }

    explored += 1
  }

  found
}

// No other step changes the crane's floor.
pub type Exit = rise | slip(Mishap)

// How a route first leaves its floor, if it ever does.
pub fn first_exit(route: [Stance], building: Building, load: Thing?) -> Exit? {
  landing = try route.find_where(stance => stance.floor != route[0].floor)
  if route[landing - 1].next_step(building, load) is :slip(mishap) { :slip(mishap) } else { :rise }
}

// The rest of this file is what the claims mean.

// Each stance can be reached on the start's floor, since it's a real move from an earlier one.
spec fn is_grown_from(start: Stance, stances: [Stance], building: Building, load: Thing?) -> Bool {
  stances.size > 0
    and stances[0] == start
    and (every it in stances { it.floor == start.floor and it.is_on(building) })
    and every i in 1..stances.size {
      any earlier in 0..i { is_move(stances[earlier], stances[i], building, load) }
    }
}

spec fn has_all_moves_from(
  from: Stance,
  stances: [Stance],
  building: Building,
  load: Thing?,
) -> Bool {
  every to: Stance {
    if is_move(from, to, building, load) and to.floor == from.floor { stances.has(to) }
  }
}
