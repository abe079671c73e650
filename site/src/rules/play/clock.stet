// The crane's clock, which takes it from one activity to the next, and times its steps.
part of play

const stillness_time = 0.15
const longest_tick = 0.02
const time_to_full_speed = 1.4

// Time passes in short ticks, so that a slow screen plays the same game as a fast one.
pub fn Play.advance(edit self, seconds: F64) -> List<Happening> {
  // Nothing is kept back for a later call, so the page hears of each change just once.
  claim @happenings.is_empty()
  claim if old @happenings.is_empty() { accounts_for(result, old @game, @game) }

  // Left alone, a level crane with a grip goes up, or else its sigh is that much nearer its end.
  // The microsecond is for rounding.
  spec start = old @sigh_so_far()
  spec is_due_to_rise = old @is_poised() and 0.0 <= seconds <= 10.0 and start.abs() <= sigh_time
  claim if is_due_to_rise and not result.has(:rose) {
    @is_sighing() and @pending.seconds >= start + seconds - 1e-6
  }

  ticks = (seconds / longest_tick).ceil().to_int_clamped(1, 1000)
  tick = seconds / F64(ticks)
  for done in 0..ticks {
    invariant if old @happenings.is_empty() { accounts_for(@happenings, old @game, @game) }
    invariant if done == 0 { identical(self, old self) }
    invariant if is_due_to_rise and done > 0 and times_in(@happenings, :rose) == 0 {
      @is_sighing() and keeps_time(@pending.seconds, start, tick, done)
    }

    proof ticks_are_short(seconds, ticks)
    proof first_tick_keeps_time(start, tick)
    proof next_tick_keeps_time(@pending.seconds, start, tick, done)
    @tick(tick)
  }

  proof ticks_add_up(@pending.seconds, start, seconds, ticks)
  replace(edit @happenings, [])
}

fn Play.tick(edit self, seconds: F64) {
  claim @game.plate == old @game.plate and @happenings.starts_with(old @happenings)
  claim @steps_as_worked_up_to(old self, seconds)
  claim @announces_its_step(old self)
  claim @announces_its_catch(old self)
  claim @keeps_its_tally(old self)
  claim @keeps_its_promise(old self)
  claim @lingers_as_asked(old self)
  claim @waits_with_load_as_asked(old self)
  claim @sketches_its_catch(old self)

  // A crane never slips while its hook is on the way to save it.
  claim if old @is_nearing_balance() { @game.stance.floor >= old @game.stance.floor }

  // Nothing else keeps a hesitation going once it has had its time, not even a press of Lower.
  claim if old @activity == :free and @is_overdue() {
    @pending.step is :slip(_) and old @is_nearing_balance()
  }

  // No timer counts time that hasn't passed, or that was spent on something else.
  claim @pending.seconds == 0.0 or @goes_on_hesitating(old self, seconds)
  claim @elapsed == 0.0
    or (identical(@elapsed, old @elapsed + seconds) and identical(@activity, old @activity))

  // A sigh or a teeter loses no time while it's still due there, unless the hook catches something.
  claim if old @is_hesitating()
      and @game.stance.pace == old @game.stance.pace
      and @game.next_step() == old @pending.step
      and @activity is :free | :lowering(:nothing) | :raising(:nothing) {
    @goes_on_hesitating(old self, seconds)
  }

  // A sigh that's left alone gains each tick's time, until it has enough.
  claim if old @is_poised() {
    if old @pending.step == :rise and old @pending.seconds + seconds >= sigh_time {
      @announces(:rose, old self)
    } else {
      @is_poised()
        and @pending.step == :rise
        and identical(
          @pending.seconds,
          if old @pending.step == :rise { old @pending.seconds + seconds } else { 0.0 },
        )
    }
  }

  if @activity == :waiting_with_load { return }

  // This is asked before the hook slides, so that even the briefest turn back is seen.
  is_being_saved = @is_being_saved()
  if @activity is not :lowering(_) | :lingering(_) { @slide_hook(seconds) }
  @elapsed += seconds
  if @activity == :free {
    @pending.seconds += seconds
    @act_freely(seconds, is_being_saved)
  } else if @activity is :lingering(outcome) {
    if @wants.to_go_on { @begin(:raising(outcome)) }
  } else if @progress() >= 1.0 {
    @finish_activity()
  }
}

fn Play.begin(edit self, activity: Activity) {
  proved require activity is not :lingering(_)
    | :waiting_with_load
    | :raising(:lifted(_) | :favor(_))
  proved require if activity == :rising { @game.is_level() }
  proved require if activity is :lowering(outcome) {
    outcome == @game.next_catch() and @aim == @game.stance.notch
  }

  // A lowering that catches nothing only pauses a sigh or a teeter, if that's still due.
  is_pause =
    activity == :lowering(:nothing) or @activity is :lowering(:nothing) | :raising(:nothing)
  if not (is_pause and @pending.step is :rise | :slip(_) and @pending.step == @game.next_step()) {
    @pending = Pending { step: :rest }
  }

  @activity = activity
  @elapsed = 0.0
  @gait.momentum = 0.0
}

fn Play.finish_activity(edit self) {
  if @activity == :rising { return @finish_rise() }
  finished = @activity
  @begin(:free)
  match finished {
    :lowering(outcome) => {
      @game.lower()
      @happenings.push(:caught(outcome))
      lingers = outcome is :delivered(_) and not @game.is_finished() and not @is_in_a_hurry()
      @activity = if lingers { :lingering(outcome) } else { :raising(outcome) }
    }
    :raising(:lifted(_) | :favor(_)) => {
      goes_on = @is_in_a_hurry() or @wants.to_lower or @game.next_step() == :rise
      if not goes_on { @activity = :waiting_with_load }
    }
    else => {}
  }
}

fn Play.is_in_a_hurry(self) -> Bool { @wants.to_go_on or not @keys.down.is_empty() }

fn Play.finish_rise(edit self) {
  @begin(:free)

  // The first thing that the hook can catch may be right beneath it.
  if not @lower_if_due() { @slide_hook(0.0) }
}

fn Play.act_freely(edit self, seconds: F64, is_being_saved: Bool) {
  proved require @activity == :free
  claim @announces_its_step(old self)
  claim @announces_its_catch(old self)
  claim @keeps_its_tally(old self)
  claim if @is_overdue() { @pending.step is :slip(_) and is_being_saved }

  step = @game.next_step()
  if step == :rise
      and @pending.step == :rise
      and @pending.seconds >= stillness_time
      and not @pending.has_sighed {
    @pending.has_sighed = true
    @happenings.push(:sighed)
  }

  is_hesitation_over = step == @pending.step and match step {
    :rise => @pending.seconds >= sigh_time
    :slip(_) => @pending.seconds >= teeter_time and not is_being_saved
    else => false
  }

  // Once that's over it can't be paused, or a press on every tick would put off its step for ever.
  may_lower = not is_hesitation_over or @game.next_catch() != :nothing
  if may_lower and @lower_if_due() { return }
  @work_up_to(step)
  match @pending.step {
    :shuffle(end) => @shuffle(end, seconds)
    :rise if is_hesitation_over => {
      @game.step()
      @happenings.push(:rose)
      @begin(:rising)
    }
    :slip(mishap) if is_hesitation_over => {
      @begin(:falling(@pace()))
      @game.step()
      @happenings.push(:slipped(mishap))
    }
    else => {}
  }
}

fn Play.work_up_to(edit self, step: Step) {
  proved require @activity == :free

  if step == @pending.step { return }
  @pending = Pending { step }
  match step {
    :slip(_) => @happenings.push(:teetered)
    :tug => @happenings.push(:snagged)
    :rise | :rest | :lean | :shuffle(_) => {}
  }
}

fn Play.shuffle(edit self, toward: End, seconds: F64) {
  proved require @activity == :free and @game.next_step() == :shuffle(toward)

  direction = F64(toward.direction)
  @gait.momentum = min(@gait.momentum + seconds / time_to_full_speed, 1.0)
  @gait.drift += direction * @gait.momentum * @paces_a_second() * seconds
  if @gait.drift * direction <= 0.5 { return }
  @gait.drift -= direction
  @game.step()
  @happenings.push(:stepped)
}

// The further it is from level, the faster it goes.
fn Play.paces_a_second(self) -> F64 {
  notches_off = F64(plumb_line(@game.load(), @game.stance.notch).abs()) / 4.0
  min(2.6 * notches_off, 5.5)
}
