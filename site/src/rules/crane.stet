// How the crane moves. The player slides its hook, and it takes every step by itself.
import json { Json }
import ./balance { End, Notch, counterweight_moment, hanging_kilograms, heavier_end, last_notch }
import ./building { Building, Place, bay_at, bay_paces }
import ./things { Thing }

// From this notch outward, a load bends the arm enough to catch on scaffolding.
pub const first_sagging_notch = 8

// Where the crane stands, and where its hook is.
pub data Stance { floor: Int, pace: Int, notch: Notch }
Stance is Json

pub type Mishap = edge | awning | snag

// `rest` is level with nothing to grip, and `lean` is against the post at a floor's end. `tug`
// is a snag in the street, where there's no floor below to slip to.
pub type Step = rise | rest | shuffle(End) | lean | tug | slip(Mishap)

pub spec fn Stance.is_on(self, building: Building) -> Bool {
  0 <= @floor <= building.roof() and 0 <= @pace < building.paces()
}

pub fn Stance.hook_pace(self) -> Int { @pace + @notch }

pub fn Stance.under_hook(self) -> Place {
  claim result.floor == @floor
  claim result.bay * bay_paces <= @pace + @notch < (result.bay + 1) * bay_paces

  Place { floor: @floor, bay: bay_at(@hook_pace()) }
}

pub fn Stance.has_grip(self, building: Building) -> Bool {
  building.ledge(@floor + 1, @pace) == :stone
}

pub fn Stance.is_snagged(self, building: Building, load: Thing?) -> Bool {
  // Scaffolding catches only a load, and only on the outer half of the arm, which is painted red.
  claim result
    == (load is not none
      and 2 * @notch > last_notch
      and building.has_scaffold(@floor, @pace + @notch))

  load is not none and @notch >= first_sagging_notch and building.has_scaffold(@floor, @hook_pace())
}

// What the crane will do if it's left alone.
pub fn Stance.next_step(self, building: Building, load: Thing?) -> Step {
  // These name what the crane meets, in the order that it meets them.
  spec excess = hanging_kilograms(load) * @notch - counterweight_moment
  spec way = if excess > 0 { 1 } else if excess < 0 { -1 } else { 0 }
  spec climbs = way == 0 and building.ledge(@floor + 1, @pace) == :stone
  spec sinks = not climbs and @floor > 0 and not building.bears(@floor, @pace, load)
  spec sets_off = not sinks and way != 0 and 0 <= @pace + way < building.paces()
  spec snags =
    sets_off and way > 0 and Stance { ..self, pace: @pace + 1 }.is_snagged(building, load)
  spec oversteps = sets_off and not snags and not building.bears(@floor, @pace + way, load)
  spec meets_gap = oversteps and building.ledge(@floor, @pace + way) == :gap

  claim (result == :rise) == climbs
  claim (result == :rest) == (way == 0 and not climbs and not sinks)
  claim every end: End {
    (result == :shuffle(end)) == (way == end.direction and sets_off and not snags and not oversteps)
  }

  // There are just three ways to slip, and none of them in the street.
  claim (result == :slip(:edge)) == (@floor > 0 and meets_gap)
  claim (result == :slip(:awning)) == (sinks or (@floor > 0 and oversteps and not meets_gap))
  claim (result == :slip(:snag)) == (@floor > 0 and snags)
  claim (result == :tug) == (@floor <= 0 and snags)

  heavier = heavier_end(load, @notch)
  if heavier is none and @has_grip(building) { return :rise }
  if @floor > 0 and not building.bears(@floor, @pace, load) { return :slip(:awning) }
  end = heavier else return :rest

  ahead = Stance { ..self, pace: @pace + end.direction }
  if not (0 <= ahead.pace < building.paces()) { return :lean }

  // Backing away frees the arm, so only a step toward it can snag.
  if end == :arm and ahead.is_snagged(building, load) {
    return if @floor > 0 { :slip(:snag) } else { :tug }
  }

  if building.bears(@floor, ahead.pace, load) { return :shuffle(end) }
  if @floor <= 0 { return :lean }
  :slip(if building.ledge(@floor, ahead.pace) == :awning { :awning } else { :edge })
}

spec fn is_way_clear(stance: Stance, end: End, building: Building, load: Thing?) -> Bool {
  0 <= stance.pace + end.direction < building.paces()
    and building.bears(stance.floor, stance.pace, load)
    and building.bears(stance.floor, stance.pace + end.direction, load)
    and (end == :tail or not Stance { ..stance, pace: stance.pace + 1 }.is_snagged(building, load))
}

// Where the next step leaves the crane. The claims are the rules of the game, in kilograms.
pub fn Stance.stepped(self, building: Building, load: Thing?) -> Stance {
  require @floor <= building.roof()
  proved require @is_on(building)
  claim never panics
  spec excess = hanging_kilograms(load) * @notch - counterweight_moment
  spec has_floor_to_grip = building.ledge(@floor + 1, @pace) == :stone

  // It rises exactly when it's level and has a floor to grip, and then by one floor, straight up.
  claim (result.floor > @floor) == (excess == 0 and has_floor_to_grip)
  claim if result.floor > @floor { result.floor == @floor + 1 and result.pace == @pace }

  // Along a floor, it only ever goes toward its heavier end, and it's still when it's level.
  claim if result.floor == @floor and result.pace > @pace {
    excess > 0 and result.pace == @pace + 1
  }

  claim if result.floor == @floor and result.pace < @pace {
    excess < 0 and result.pace == @pace - 1
  }

  // And it does go that way, whenever there's footing ahead and nothing catches its arm.
  claim every end: End {
    if excess * end.direction > 0 and is_way_clear(self, end, building, load) {
      result.floor == @floor and result.pace == @pace + end.direction
    }
  }

  // A slip costs just one floor, and never goes below the street.
  claim (result.floor < @floor) == (@next_step(building, load) is :slip(_))
  claim if result.floor < @floor { result.floor == @floor - 1 and result.floor >= 0 }

  // It lands on the nearest footing, which is straight down if there's any there.
  claim if result.floor < @floor {
    every other in 0..building.paces() {
      if building.bears(result.floor, other, load) {
        (result.pace - @pace).abs() <= (other - @pace).abs()
      }
    }
  }

  // It never falls off stone while it's level, or away from the edges with its hook drawn in.
  claim if building.ledge(@floor, @pace) == :stone and excess == 0 { result.floor >= @floor }
  claim if 0 <= @pace < building.paces()
      and 2 * @notch <= last_notch
      and every pace in @pace - 1..=@pace + 1 { building.ledge(@floor, pace) == :stone } {
    result.floor >= @floor
  }

  // However it moves, it's never left standing on air, and its hook stays where the player put it.
  claim result == self or building.bears(result.floor, result.pace, load)
  claim result.notch == @notch
  claim result.is_on(building)

  match @next_step(building, load) {
    :rise => Stance { ..self, floor: @floor + 1 }
    :shuffle(end) => Stance { ..self, pace: @pace + end.direction }
    :slip(_) => Stance {
      ..self,
      floor: @floor - 1,
      pace: building.nearest_footing(@floor - 1, @pace, load),
    }
    :rest | :lean | :tug => self
  }
}

// Slides the hook by one notch. Returns none if the arm ends there, or scaffolding is in the way.
pub fn Stance.slid(self, toward: End, building: Building, load: Thing?) -> Stance? {
  proved require @is_on(building)
  claim never panics
  claim if result is some(after) {
    after.floor == @floor and after.pace == @pace and after.notch == @notch + toward.direction
  }

  // Only the arm's ends stop it, or pushing a load out into scaffolding.
  claim (result is none)
    == (not (1 <= @notch + toward.direction <= last_notch)
      or (toward == :arm and Stance { ..self, notch: @notch + 1 }.is_snagged(building, load)))

  // A snagged hook can always be drawn back in.
  claim if toward == :tail and @notch > 1 { result is not none }

  after = Stance { ..self, notch: try Notch.of(@notch + toward.direction) }
  if toward == :arm and after.is_snagged(building, load) { none } else { after }
}

// Whether the hook can slide that way, and so lighten the end that the crane would topple toward.
// That's no help on a ledge that's already giving way.
pub fn Stance.is_steadied_by(self, toward: End, building: Building, load: Thing?) -> Bool {
  proved require @is_on(building)

  heavier = heavier_end(load, @notch) else return false
  toward != heavier
    and building.bears(@floor, @pace, load)
    and @slid(toward, building, load) is not none
}
