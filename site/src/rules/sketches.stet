// The moments of a climb that it can be turned back to, or reopened at.
part of game

// `cause` is the catch that had just been made, and so gives the caption. A climb's first sketch
// has none.
pub data Sketch { stance: Stance, carried: Int?, is_home: List<Bool>, favors: Int, cause: Catch? }
Sketch is Json

pub fn Game.latest_sketch(self) -> read Sketch { @sketches[@sketches.size - 1] }

pub fn Game.is_under_way(self) -> Bool { @sketches.size > 1 and not @is_finished() }

fn Game.sketch(self, cause: Catch?) -> Sketch {
  Sketch { stance: @stance, carried: @carried, is_home: @is_home, favors: @favors, cause }
}

pub fn Game.turn_back(edit self) {
  claim @plate == old @plate
  claim if old @is_finished() { identical(self, old self) }

  // The climb is put wholly as one of its own sketches has it, and the first is never lost.
  claim old @is_finished() or (@matches(@latest_sketch()) and (old @sketches).has(@latest_sketch()))
  claim @sketches[0] == old @sketches[0]

  // The latest is torn out exactly when there's nothing else to undo.
  spec tears = old (not @is_finished() and @sketches.size > 1 and @matches(@latest_sketch()))
  claim @sketches == if tears { old @sketches[..@sketches.size - 1] } else { old @sketches[..] }

  if @is_finished() { return }
  is_unchanged = @sketch(@latest_sketch().cause) == @latest_sketch()
  if is_unchanged and @sketches.size > 1 { _ = @sketches.pop() }
  sketch = @sketches[@sketches.size - 1]
  @stance = sketch.stance
  @carried = sketch.carried
  @is_home = sketch.is_home
  @favors = sketch.favors
}

// The unfinished climb that made these sketches, at the latest of them. It makes each catch again
// by the rules, and returns none unless the same sketches come of that.
pub fn Game.reopen(take plate: Plate, sketches: [Sketch]) -> Game? {
  claim if result is some(reopened) {
    reopened.plate == old plate
      and reopened.sketches == sketches
      and reopened.matches(reopened.latest_sketch())
      and not reopened.is_finished()
  }

  if sketches.is_empty() { return none }
  var game = Game(plate)
  for sketch in sketches[1..] {
    stance = sketch.stance
    if game.plate.building.ledge(stance.floor, stance.pace) == :gap { return none }
    if game.route_to(stance.under_hook()) is none { return none }
    game.stance = stance
    game.lower()
    if game.latest_sketch() != sketch or game.is_finished() { return none }
  }

  if game.sketches == sketches { game } else { none }
}

// The rest of this file is what the claims mean.

// The crane, its hook, its load, what's home and the favors are all as the sketch has them.
pub spec fn Game.matches(self, sketch: Sketch) -> Bool {
  @stance == sketch.stance
    and @carried == sketch.carried
    and @is_home == sketch.is_home
    and @favors == sketch.favors
}

// A lift, a delivery or a favor adds one sketch, of that very moment, and spoils no other.
pub spec fn Game.has_sketched(self, outcome: Catch, earlier: Game) -> Bool {
  if outcome == :nothing { return @sketches == earlier.sketches }
  @sketches == earlier.sketches + [@latest_sketch()]
    and @matches(@latest_sketch())
    and @latest_sketch().cause == outcome
}

// A game that's put as the sketch has it keeps all of a Game's claims.
spec fn Sketch.fits(self, plate: Plate) -> Bool {
  @stance.is_on(plate.building)
    and @is_home.size == plate.errands.size
    and (if @carried is some(errand) { 0 <= errand < @is_home.size and is_ready(@is_home, errand) })
    and if @is_home[@is_home.size - 1] {
      @stance.floor == plate.building.roof() and every i in 0..@is_home.size { @is_home[i] }
    }
}
