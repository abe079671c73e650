// Why the search finds a route exactly when there is one.
part of routes

spec fn slot_count(building: Building) -> Int {
  opaque

  building.floors.size * building.paces() * last_notch
}

spec fn slot(stance: Stance, building: Building) -> Int {
  opaque

  claim if stance.is_on(building) { 0 <= result < slot_count(building) }

  (stance.floor * building.paces() + stance.pace) * last_notch + stance.notch - 1
}

proof fn slots_differ(a: Stance, b: Stance, building: Building) {
  about slot(a, building), slot(b, building)
  claim if a.is_on(building) and b.is_on(building) and slot(a, building) == slot(b, building) {
    a == b
  }
}

spec fn link(stance: Stance, came_from: [Stance?], building: Building) -> Stance? {
  if 0 <= slot(stance, building) < came_from.size {
    came_from[slot(stance, building)]
  } else {
    none
  }
}

spec fn is_seen(stance: Stance, came_from: [Stance?], start: Stance, building: Building) -> Bool {
  stance.is_on(building) and (stance == start or link(stance, came_from, building) is not none)
}

spec fn links_are_moves(
  came_from: [Stance?],
  start: Stance,
  building: Building,
  load: Thing?,
) -> Bool {
  every stance: Stance {
    if stance.is_on(building) and link(stance, came_from, building) is some(earlier) {
      is_move(earlier, stance, building, load) and is_seen(earlier, came_from, start, building)
    }
  }
}

spec fn is_explored(
  stance: Stance,
  came_from: [Stance?],
  start: Stance,
  goal: Place,
  building: Building,
  load: Thing?,
) -> Bool {
  stance.under_hook() != goal and every next: Stance {
    if is_move(stance, next, building, load) { is_seen(next, came_from, start, building) }
  }
}

spec fn follows_links(route: [Stance], came_from: [Stance?], building: Building) -> Bool {
  route.size > 0
    and link(route[0], came_from, building) is none
    and every i in 1..route.size { link(route[i], came_from, building) == route[i - 1] }
}

// Links lead back through stances that have been seen, and of those only the start has no link.
proof fn links_make_a_route(
  route: List<Stance>,
  came_from: [Stance?],
  start: Stance,
  goal: Place,
  building: Building,
  load: Thing?,
) {
  require follows_links(route, came_from, building),
    links_are_moves(came_from, start, building, load)
  require is_seen(route[route.size - 1], came_from, start, building),
    route[route.size - 1].under_hook() == goal
  claim is_route(route, start, goal, building, load)
  claim can_reach(start, goal, building, load)

  prove every back in 0..route.size {
    is_seen(route[route.size - 1 - back], came_from, start, building)
  }

  // That induction ran from the far end. This is the same fact in the route's own order.
  prove every i in 0..route.size { is_seen(route[i], came_from, start, building) }
}

// Once all that's seen is explored, no route can leave it.
proof fn no_way_out(
  came_from: [Stance?],
  start: Stance,
  goal: Place,
  building: Building,
  load: Thing?,
) {
  require start.is_on(building)
  require every stance: Stance {
    if is_seen(stance, came_from, start, building) {
      is_explored(stance, came_from, start, goal, building, load)
    }
  }

  claim not can_reach(start, goal, building, load)

  prove every route: List<Stance> {
    if is_route(route, start, goal, building, load) { false }
  } by {
    prove every i in 0..route.size { is_seen(route[i], came_from, start, building) }
  }
}
