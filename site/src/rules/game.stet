// One attempt at a plate: where the crane is, what it carries, and what has got home.
import json { Json }
import ./balance { End, heavier_end }
import ./building { Place }
import ./crane { Stance, Step }
import ./plate { Errand, Plate }
import ./routes
import ./things { Thing }

part sketches

// Errands are named by their positions in the plate's list.
pub type Game {
  pub readonly plate: Plate,
  pub readonly stance: Stance,
  pub readonly carried: Int?,
  pub readonly is_home: List<Bool>,
  pub readonly favors: Int,
  pub readonly sketches: List<Sketch>,
}
  claim 0 <= @stance.floor <= @plate.building.roof()
  claim 0 <= @stance.pace < @plate.building.paces()
  claim @is_home.size == @plate.errands.size
  // What has been given away is never on the hook.
  claim if @carried is some(errand) { 0 <= errand < @is_home.size and is_ready(@is_home, errand) }
  // The last errand is the last one home, and it leaves the crane on the roof.
  claim if @is_home[@is_home.size - 1] {
    @stance.floor == @plate.building.roof() and every i in 0..@is_home.size { @is_home[i] }
  }
  // There's always a sketch to turn back to.
  claim @sketches.size >= 1 and every sketch in @sketches { sketch.fits(@plate) }

// What comes of lowering the hook. A `favor` is a thing that the neighbors pass to the crane.
pub type Catch = lifted(Int) | favor(Int) | delivered(Int) | nothing
Catch is Json

pub fn Game.new(take plate: Plate) -> Game {
  claim result.plate == old plate and result.stance.floor == 0
  claim result.carried is none and result.favors == 0
  claim every is_done in result.is_home { not is_done }
  claim result.sketches.size == 1 and result.matches(result.latest_sketch())

  is_home = List.filled(plate.errands.size, false)
  stance = Stance { floor: 0, pace: 0, notch: 4 }
  first = Sketch { stance, carried: none, is_home, favors: 0, cause: none }
  Game { plate, stance, carried: none, is_home, favors: 0, sketches: [first] }
}

// Whether an errand is still to do, and may be begun. The last stays under a dust sheet until the
// others are home, or the crane could give away its only way back to the roof.
fn is_ready(is_home: [Bool], errand: Int) -> Bool {
  not is_home[errand] and (errand < is_home.size - 1 or is_home[..errand].all(is_done => is_done))
}

// The claims' own word for `is_ready`, so that a mistake in that doesn't change them too.
pub spec fn Game.may_begin(self, errand: Int) -> Bool {
  0 <= errand < @is_home.size
    and not @is_home[errand]
    and if errand == @is_home.size - 1 {
      every other in 0..errand { @is_home[other] }
    }
}

spec fn Game.is_under_hook(self, errand: Int) -> Bool {
  @may_begin(errand) and @plate.errands[errand].start == @stance.under_hook()
}

pub fn Game.is_finished(self) -> Bool {
  claim result == every i in 0..@is_home.size { @is_home[i] }
  claim if result { @stance.floor == @plate.building.roof() }

  @is_home[@is_home.size - 1]
}

pub fn Game.home_count(self) -> Int { @is_home.count(is_done => is_done) }

pub fn Game.load(self) -> Thing? {
  claim if @carried is some(errand) {
    result == @plate.errands[errand].thing
  } else {
    result is none
  }

  @plate.errands[try @carried].thing
}

pub spec fn Game.is_level(self) -> Bool { heavier_end(@load(), @stance.notch) is none }

pub fn Game.is_sheeted(self, errand: Int) -> Bool {
  claim result == (errand == @is_home.size - 1 and any other in 0..errand { not @is_home[other] })

  not @is_home[errand] and not is_ready(@is_home, errand)
}

// The first errand that may be begun. With a `place`, it's the first that waits there.
fn Game.first_ready(self, place: Place? = none) -> Int? {
  claim if result is some(errand) { 0 <= errand < @is_home.size and is_ready(@is_home, errand) }
  claim if result is none and place is none {
    every i in 0..@is_home.size { not is_ready(@is_home, i) }
  }

  claim every i in 0..(result else @is_home.size) {
    not (@may_begin(i) and (place is none or place == @plate.errands[i].start))
  }

  for i, errand in @plate.errands {
    if is_ready(@is_home, i) and (place is none or place == errand.start) { return i }
  }

  none
}

// Where the hook has to go next for an errand, if that one can be worked on now.
spec fn Game.goal_for(self, errand: Int) -> Place? {
  if not @may_begin(errand) { return none }
  if @carried == errand { return @plate.errands[errand].home }
  if @carried is none { @plate.errands[errand].start } else { none }
}

spec fn Game.can_get_on_with(self, errand: Int) -> Bool {
  @goal_for(errand) is some(goal) and routes.can_reach(@stance, goal, @plate.building, @load())
}

// The way to the load's window, or with a bare hook, to the first thing that can be reached.
pub fn Game.route(self) -> List<Stance>? {
  claim (result is none) == every i in 0..@is_home.size { not @can_get_on_with(i) }
  claim if result is some(route) {
    any i in 0..@is_home.size {
      @goal_for(i) is some(goal) and routes.is_route(route, @stance, goal, @plate.building, @load())
    }
  }

  if @carried is some(errand) { return @route_to(@plate.errands[errand].home) }
  for i, errand in @plate.errands {
    if is_ready(@is_home, i) and @route_to(errand.start) is some(route) { return route }
  }

  none
}

fn Game.route_to(self, place: Place) -> List<Stance>? {
  routes.find(@stance, place, @plate.building, @load())
}

// A bare hook can't climb, so a crane may be left with nothing that it can reach.
pub fn Game.is_stranded(self) -> Bool {
  spec is_anything_left = any i in 0..@is_home.size { not @is_home[i] }
  spec is_anything_in_reach = any i in 0..@is_home.size {
    @may_begin(i) and routes.can_reach(@stance, @plate.errands[i].start, @plate.building, none)
  }

  claim result == (@carried is none and is_anything_left and not is_anything_in_reach)

  @carried is none and not @is_finished() and @route() is none
}

pub fn Game.next_step(self) -> Step {
  claim if not @is_finished() { result == @stance.next_step(@plate.building, @load()) }

  if @is_finished() { :rest } else { @stance.next_step(@plate.building, @load()) }
}

pub fn Game.step(edit self) {
  claim identical(self, Game { ..old self, stance: @stance })
  claim if not @is_finished() { @stance == old @stance.stepped(@plate.building, @load()) }
  claim if @is_finished() { @stance == old @stance }

  if not @is_finished() { @stance = @stance.stepped(@plate.building, @load()) }
}

// Returns false if the hook couldn't move.
pub fn Game.slide(edit self, toward: End) -> Bool {
  claim identical(self, Game { ..old self, stance: @stance })
  claim @stance.floor == old @stance.floor and @stance.pace == old @stance.pace
  claim result == (old @stance.slid(toward, @plate.building, @load()) is not none)
  claim @stance.notch == old @stance.notch + (if result { toward.direction } else { 0 })

  @stance = @stance.slid(toward, @plate.building, @load()) else return false
  true
}

// Whether the rules let this come of lowering the hook now.
pub spec fn Game.is_due(self, outcome: Catch) -> Bool {
  is_over_something = any i in 0..@is_home.size { @is_under_hook(i) }
  is_over_window = @carried is some(load) and @plate.errands[load].home == @stance.under_hook()
  match outcome {
    :lifted(errand) => @carried is none and @is_under_hook(errand)
    :favor(errand) => @is_stranded()
      and not is_over_something
      and @may_begin(errand)
      and every earlier in 0..errand { @is_home[earlier] }
    :delivered(errand) => @carried == errand and is_over_window
    :nothing if @carried is none => not is_over_something and not @is_stranded()
    :nothing => not is_over_window
  }
}

// What would come of lowering the hook now.
pub fn Game.next_catch(self) -> Catch {
  claim @is_due(result)

  place = @stance.under_hook()
  if @carried is some(errand) {
    return if @plate.errands[errand].home == place { :delivered(errand) } else { :nothing }
  }

  if @first_ready(place: place) is some(errand) { return :lifted(errand) }
  if @is_stranded() and @first_ready() is some(errand) { return :favor(errand) }
  :nothing
}

// Whether that catch is all that has become of the things and the favors since `earlier`.
pub spec fn Game.has_caught(self, outcome: Catch, earlier: Game) -> Bool {
  on_hook: Int? = match outcome {
    :lifted(errand) | :favor(errand) => errand
    :delivered(_) => none
    :nothing => earlier.carried
  }

  @carried == on_hook
    and @favors == earlier.favors + (if outcome is :favor(_) { 1 } else { 0 })
    and @is_home.size == earlier.is_home.size
    and every i in 0..@is_home.size {
      @is_home[i] == (earlier.is_home[i] or outcome == :delivered(i))
    }
}

pub fn Game.lower(edit self) {
  claim @stance == old @stance and @plate == old @plate
  claim @has_caught(old @next_catch(), old self)
  claim @has_sketched(old @next_catch(), old self)

  // A window lights exactly when its own thing is lowered to it, and never goes dark again.
  claim every i in 0..@is_home.size {
    @is_home[i]
      == (old @is_home[i] or (old @carried == i and @plate.errands[i].home == @stance.under_hook()))
  }

  // Nothing is lost: a load leaves the hook only by getting home.
  claim if old @carried is some(errand) { @carried == errand or @is_home[errand] }

  // A stranded crane is never refused.
  claim if old @is_stranded() { @carried is not none }

  // Any other bare hook gets a thing only from that thing's own place, and always does there.
  claim if old @carried is none and not old @is_stranded() {
    match @carried {
      some(errand) => (old self).is_under_hook(errand)
      none => every i in 0..@is_home.size { not (old self).is_under_hook(i) }
    }
  }

  // Each favor is counted once, and nothing else is.
  claim @favors == old @favors + (if old @next_catch() is :favor(_) { 1 } else { 0 })

  outcome = @next_catch()
  match outcome {
    :lifted(errand) => @carried = errand
    :favor(errand) => {
      @carried = errand
      @favors += 1
    }
    :delivered(errand) => {
      @carried = none
      @is_home[errand] = true
    }
    :nothing => return
  }

  @sketches.push(@sketch(outcome))
}
