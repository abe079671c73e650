// What a play's claims mean. `earlier` is the play as it was before a call.
part of play

// The hook is up, and nothing is under way or asked for.
spec fn Play.is_at_rest(self) -> Bool {
  @activity == :free
    and @pending.step is not :rise | :slip(_)
    and @pending.seconds == 0.0
    and @aim == @game.stance.notch
    and not @wants.to_lower
    and @keys.down.is_empty()
    and @drag.toward is none
    and @happenings.is_empty()
}

// A control changes only what's wanted of the hook. It moves nothing, and cuts nothing short but a
// wait with a new load, which is over as soon as the player wants to go on.
spec fn Play.has_only_been_asked(self, earlier: Play) -> Bool {
  goes_on = earlier.activity == :waiting_with_load and @wants.to_go_on
  identical(@game, earlier.game)
    and identical(@activity, if goes_on { :free } else { earlier.activity })
    and identical(@elapsed, earlier.elapsed)
    and identical(@pending, earlier.pending)
    and @happenings == earlier.happenings
    and @keeps_its_promise(earlier)
}

// What the hook is over, if the player has asked for it to go down.
spec fn Play.promised_catch(self) -> Catch {
  if @wants.to_lower or @activity is :lowering(_) { @game.next_catch() } else { :nothing }
}

// A catch that's promised stays so until it's made.
spec fn Play.keeps_its_promise(self, earlier: Play) -> Bool {
  promised = earlier.promised_catch()
  promised == :nothing or @promised_catch() == promised or @announces(:caught(promised), earlier)
}

// The crane lingers after any delivery but the last, unless a key is down or a slide was asked for.
// Then nothing moves and nothing is said, and the hook comes up only once the player asks.
spec fn Play.lingers_as_asked(self, earlier: Play) -> Bool {
  match earlier.activity {
    :lingering(made) => identical(@game, earlier.game)
      and @happenings == earlier.happenings
      and @activity == (if earlier.wants.to_go_on { :raising(made) } else { :lingering(made) })
    :lowering(:delivered(_)) if @activity != earlier.activity => (@activity is :lingering(_))
      == (not @game.is_finished() and earlier.keys.down.is_empty() and not earlier.wants.to_go_on)
    :lowering(_) => @activity is not :lingering(_) and @wants.to_go_on == earlier.wants.to_go_on
    else => @activity is not :lingering(_) and not (@activity is :lowering(_) and @wants.to_go_on)
  }
}

// The crane has a load, and is just as it was sketched on getting that.
spec fn Play.is_as_it_lifted(self) -> Bool {
  @game.carried is not none
    and @game.sketches.size > 1
    and @game.matches(@game.latest_sketch())
    and @aim == @game.stance.notch
}

// Once a new load is up the crane waits, unless it's level beneath stone, a key is down, or a slide
// or a delivery was asked for. Then time changes nothing at all. On the way up, no asking is
// forgotten or made up.
spec fn Play.waits_with_load_as_asked(self, earlier: Play) -> Bool {
  is_left_alone = earlier.keys.down.is_empty() and not earlier.wants.to_go_on
  waits = is_left_alone and not earlier.wants.to_lower and not earlier.is_level_beneath_stone()
  match earlier.activity {
    :waiting_with_load => identical(self, earlier)
    :raising(:lifted(_) | :favor(_)) if @activity != earlier.activity => @activity
      == if waits { :waiting_with_load } else { :free }
    :raising(:lifted(_) | :favor(_)) => (if earlier.wants.to_go_on { @wants.to_go_on })
      and if is_left_alone { not @wants.to_go_on }
    else => @activity != :waiting_with_load
  }
}

spec fn Play.is_level_beneath_stone(self) -> Bool {
  @game.is_level()
    and @game.plate.building.ledge(@game.stance.floor + 1, @game.stance.pace) == :stone
}

// The crane is level and beneath stone, and nothing is being asked of its hook. This names only the
// movements that it has to finish first, so that no way of standing still is let off.
spec fn Play.is_poised(self) -> Bool {
  @activity is not :rising | :falling(_) | :lowering(_) | :raising(_)
    and @is_level_beneath_stone()
    and @aim == @game.stance.notch
    and @keys.held is none
    and not @wants.to_lower
}

spec fn Play.is_sighing(self) -> Bool {
  @is_poised() and @pending.step == :rise and -sigh_time <= @pending.seconds < sigh_time
}

// A new sigh takes a tick to begin.
spec fn Play.sigh_so_far(self) -> F64 {
  if @pending.step == :rise { @pending.seconds } else { -longest_tick }
}

// The crane is sighing or teetering, or has paused in that to lower its hook for nothing.
spec fn Play.is_hesitating(self) -> Bool {
  @pending.step is :rise | :slip(_)
    and @activity is :free | :lowering(:nothing) | :raising(:nothing)
}

spec fn Play.is_overdue(self) -> Bool {
  (@pending.step == :rise and @pending.seconds >= sigh_time)
    or (@pending.step is :slip(_) and @pending.seconds >= teeter_time)
}

// The same step is pending, and has gained the tick's time only if the hook was up.
spec fn Play.goes_on_hesitating(self, earlier: Play, seconds: F64) -> Bool {
  @pending.step == earlier.pending.step
    and identical(
      @pending.seconds,
      if earlier.activity == :free {
        earlier.pending.seconds + seconds
      } else {
        earlier.pending.seconds
      },
    )
}

// The hook has further to go that way, or a key or a drag is about to ask for more. Nothing blocks
// it.
spec fn Play.is_on_its_way(self, toward: End) -> Bool {
  to_go = (@aim - @game.stance.notch) * toward.direction
  (to_go > 0 or (to_go == 0 and (@keys.held else @drag.toward) == toward))
    and @game.stance.slid(toward, @game.plate.building, @game.load()) is not none
}

// The crane's ledge bears it, and its hook is on its way toward the point of balance.
spec fn Play.is_nearing_balance(self) -> Bool {
  reading = plumb_line(@game.load(), @game.stance.notch)
  @game.plate.building.bears(@game.stance.floor, @game.stance.pace, @game.load())
    and ((reading < 0 and @is_on_its_way(:arm)) or (reading > 0 and @is_on_its_way(:tail)))
}

// Where the crane stood once its hook had slid, and before its feet moved.
spec fn Play.takeoff(self, earlier: Play) -> Stance {
  Stance { ..earlier.game.stance, notch: @game.stance.notch }
}

spec fn times_in(happenings: [Happening], told: Happening) -> Int {
  happenings.count(it => it == told)
}

spec fn Play.announces(self, happening: Happening, earlier: Play) -> Bool {
  times_in(@happenings, happening) > times_in(earlier.happenings, happening)
}

// The crane takes no step but the rules' own, and changes floor only after a whole sigh or teeter.
spec fn Play.steps_as_worked_up_to(self, earlier: Play, seconds: F64) -> Bool {
  (from, to) = (@takeoff(earlier), @game.stance)
  if to == from { return true }
  if to != from.stepped(earlier.game.plate.building, earlier.game.load()) { return false }
  step = from.next_step(earlier.game.plate.building, earlier.game.load())
  hesitated = earlier.pending.seconds + seconds
  earlier.activity == :free and match step {
    :rise => earlier.pending.step == step and hesitated >= sigh_time and @activity == :rising
    :slip(_) =>
      earlier.pending.step == step and hesitated >= teeter_time and @activity is :falling(_)
    else => @pending.step == step
  }
}

// Each step is announced as what it is, and no other is announced.
spec fn Play.announces_its_step(self, earlier: Play) -> Bool {
  (from, to) = (@takeoff(earlier), @game.stance)
  step = from.next_step(earlier.game.plate.building, earlier.game.load())
  @announces(:rose, earlier) == (to.floor > from.floor)
    and @announces(:stepped, earlier) == (to.floor == from.floor and to != from)
    and every mishap: Mishap {
      @announces(:slipped(mishap), earlier) == (to.floor < from.floor and step == :slip(mishap))
    }
}

// The catch that's announced is the one that the hook went down for, and the one that's made.
// Nothing changes hands without one.
spec fn Play.announces_its_catch(self, earlier: Play) -> Bool {
  if earlier.activity is :lowering(made) and @activity != earlier.activity {
    @game.has_caught(made, earlier.game)
      and (@activity == :raising(made) or @activity == :lingering(made))
      and every told: Catch { @announces(:caught(told), earlier) == (told == made) }
  } else {
    @game.has_caught(:nothing, earlier.game)
      and every told: Catch { not @announces(:caught(told), earlier) }
  }
}

// A catch is sketched on the very tick that it's made, and nothing else is.
spec fn Play.sketches_its_catch(self, earlier: Play) -> Bool {
  if earlier.activity is :lowering(made) and @activity != earlier.activity {
    @game.has_sketched(made, earlier.game)
  } else {
    @game.sketches == earlier.game.sketches
  }
}

spec fn floors_gained(happenings: [Happening]) -> Int {
  happenings.count(it => it == :rose) - happenings.count(it => it is :slipped(_))
}

spec fn favors_in(happenings: [Happening]) -> Int {
  happenings.count(it => it is :caught(:favor(_)))
}

// Nothing is announced twice, so the announcements add up to the floor and the favors.
spec fn Play.keeps_its_tally(self, earlier: Play) -> Bool {
  @game.stance.floor - floors_gained(@happenings)
      == earlier.game.stance.floor - floors_gained(earlier.happenings)
    and @game.favors - favors_in(@happenings) == earlier.game.favors - favors_in(earlier.happenings)
}

spec fn accounts_for(happenings: [Happening], before: Game, after: Game) -> Bool {
  after.stance.floor == before.stance.floor + floors_gained(happenings)
    and after.favors == before.favors + favors_in(happenings)
    and after.is_home.size == before.is_home.size
    and every i in 0..after.is_home.size {
      after.is_home[i] == (before.is_home[i] or times_in(happenings, :caught(:delivered(i))) > 0)
    }
}
