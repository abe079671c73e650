// How the hook does what was asked of it, a tick at a time.
part of play

const slide_time = 0.045

fn Play.way_to_aim(self) -> End? {
  if @aim == @game.stance.notch { return none }
  if @aim > @game.stance.notch { :arm } else { :tail }
}

// Whether the hook is on its way in the direction that would end a teeter.
fn Play.is_being_saved(self) -> Bool {
  claim result == @is_nearing_balance()

  toward = @way_to_aim() else @keys.held else @drag.toward else return false
  @game.stance.is_steadied_by(toward, @game.plate.building, @game.load())
}

fn Play.slide_hook(edit self, seconds: F64) {
  proved require @activity is not :lowering(_)
  claim @game.stance == @takeoff(old self) and @game.has_caught(:nothing, old @game)
  claim @game.sketches == old @game.sketches
  claim @game.plate == old @game.plate and @happenings.starts_with(old @happenings)
  claim @keeps_its_tally(old self)
  claim every told: Happening {
    told is :slid | :snagged or times_in(@happenings, told) == times_in(old @happenings, told)
  }

  @keys.pass_time(seconds)
  @drag.pass_time(seconds)
  @until_slide -= seconds

  // The hook stays put for a rise. That time still counts, so it can set off at once afterward.
  if @activity == :rising { return }
  if @keys.repeat_if_due() is some(toward) { @nudge(toward) }

  way = @way_to_aim() else return
  if @until_slide > 0.0 { return }

  // A hook that's due to go down stays over the first thing that it can catch.
  if @wants.to_lower and @game.next_catch() != :nothing { return }
  @until_slide = slide_time
  if @game.slide(way) {
    @happenings.push(:slid)
  } else {
    @aim = @game.stance.notch
    @keys.block(way)
    @happenings.push(:snagged)
  }
}

// Returns true if the hook has started down.
fn Play.lower_if_due(edit self) -> Bool {
  proved require @activity == :free
  claim if result {
    @activity is :lowering(_) and old @wants.to_lower
  } else {
    identical(self, old self)
  }

  claim identical(@game, old @game) and @happenings == old @happenings

  if not @wants.to_lower { return false }
  outcome = @game.next_catch()
  if outcome == :nothing and @has_slide_to_finish() { return false }
  @wants.to_lower = false
  @wants.to_go_on = false
  @aim = @game.stance.notch
  @begin(:lowering(outcome))
  true
}

// A held key doesn't usually delay the hook's going down, but a rise has kept it from its slide.
fn Play.has_slide_to_finish(self) -> Bool {
  if @aim != @game.stance.notch { return true }
  @wants.to_lower_after_rise
    and @keys.held is some(toward)
    and Notch.of(@aim + toward.direction) is not none
}
