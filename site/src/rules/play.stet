// Sets a game in time. This decides only when each move happens: what it does is up to the game.
import ./balance { End, Notch, plumb_line }
import ./crane { Mishap, Stance, Step }
import ./game { Catch, Game }
import ./plate { Plate }

part proofs/play

// All times are in seconds. A sigh and a teeter are both long enough to be interrupted.
pub const sigh_time = 0.9
pub const teeter_time = 0.9
const stillness_time = 0.15
const slide_time = 0.045
const first_repeat_time = 0.2
const repeat_time = 0.075
const drag_pause_time = 0.1
const longest_tick = 0.02
const time_to_full_speed = 1.4

// While the crane is `lingering`, its hook stays down at the window where it has left something.
// While it's `waiting_with_load`, its hook is up with the thing that it has just been given.
pub type Activity =
  | free
  | rising
  | falling(from_pace: F64)
  | lowering(Catch)
  | lingering(Catch)
  | raising(Catch)
  | waiting_with_load

table duration(activity: Activity) -> F64 {
  :free or :lingering(_) or :waiting_with_load => 1.0
  :rising                                      => 1.2
  :falling(_)                                  => 1.6
  :lowering(:delivered(_))                     => 0.8
  :lowering(:favor(_))                         => 1.6
  :lowering(_)                                 => 0.3
  :raising(:delivered(_))                      => 0.8
  :raising(_)                                  => 0.4
}

// Something that the page may want to mark with a sound or a caption.
pub type Happening =
  | slid
  | snagged
  | stepped
  | sighed
  | rose
  | teetered
  | slipped(Mishap)
  | caught(Catch)

// Each direction has a key in both pairs.
pub type KeyPair = arrows | letters

type Key { toward: End, pair: KeyPair }

pub type Play {
  pub readonly game: Game,
  // The notch that the hook is sliding to.
  pub readonly aim: Notch,
  pub readonly activity: Activity = :free,
  // The time spent on the activity.
  elapsed: F64 = 0.0,
  // The step that the crane is working up to, and the time spent on that while it was free.
  pub readonly pending: Step = :lean,
  pub readonly waited: F64 = 0.0,
  // How far the crane is from the middle of its pace, up to half a pace either way.
  drift: F64 = 0.0,
  // The share of its full speed that the crane has gathered since it was last busy.
  momentum: F64 = 0.0,
  // The last of these keys to be pressed is the one that's `held`, until its way is blocked.
  keys_down: List<Key> = [],
  held: End? = none,
  until_repeat: F64 = 0.0,
  // A drag asks for one notch at a time, so the hook may have to wait a moment for the next.
  dragged: End? = none,
  until_drag_stops: F64 = 0.0,
  until_slide: F64 = 0.0,
  wants_to_lower: Bool = false,
  was_asked_while_rising: Bool = false,
  // Since the hook last started down, the player has asked for a slide, or used Lower to go on.
  wants_to_go_on: Bool = false,
  has_sighed: Bool = false,
  happenings: List<Happening> = [],
}
  // The crane is level for the whole of every rise.
  claim if @activity == :rising { @game.is_level() }
  // All the way down, the hook is bound for the catch that the rules give it.
  claim if @activity is :lowering(outcome) { outcome == @game.next_catch() }
  // It lingers only after a delivery, with a bare hook, and never once the plate is finished.
  claim if @activity is :lingering(outcome) {
    outcome is :delivered(_) and @game.carried is none and not @game.is_finished()
  }
  // Unless a slide is asked for, the hook stays put, and a new load comes up as it was sketched.
  claim if @activity is :lowering(_) { @wants_to_go_on or @aim == @game.stance.notch }
  claim if @activity is :raising(:lifted(_) | :favor(_)) { @wants_to_go_on or @is_as_it_lifted() }
  // A waiting crane matches its sketch, and never keeps a player waiting who has asked for
  // anything.
  claim if @activity == :waiting_with_load {
    @is_as_it_lifted() and not @wants_to_go_on and not @wants_to_lower and @keys_down.is_empty()
  }
  // It never waits when it could rise.
  claim if @activity == :waiting_with_load { not @is_level_beneath_stone() }
  // No sigh or teeter has begun while it waits.
  claim if @activity == :waiting_with_load {
    @pending == :rest and @waited == 0.0 and @elapsed == 0.0
  }
  // No key repeats but the latest that's still down.
  claim @held is none or @held == @keys_down.last()?.toward

pub fn Play.new(take plate: Plate) -> Play {
  claim result.happenings.is_empty()

  Play.of(Game(plate))
}

pub fn Play.of(take game: Game) -> Play {
  claim identical(result.game, old game) and result.is_at_rest()

  Play { aim: game.stance.notch, game }
}

pub fn Play.turn_back(edit self) {
  claim if old @game.is_finished() {
    identical(self, old self)
  } else {
    @is_at_rest()
      and @game.matches(@game.latest_sketch())
      and (old @game.sketches).starts_with(@game.sketches)
  }

  // One press undoes the lift or the favor that the crane is waiting after.
  claim if old @activity == :waiting_with_load {
    @game.sketches == old @game.sketches[..@game.sketches.size - 1]
  }

  if @game.is_finished() { return }
  var game = @game
  game.turn_back()
  self = Play.of(game)
}

pub fn Play.pace(self) -> F64 { F64(@game.stance.pace) + @drift }

// How much of the activity is done, from 0 to 1.
pub fn Play.progress(self) -> F64 { min(@elapsed / duration(@activity), 1.0) }

pub fn Play.aim_at(edit self, notch: Notch) {
  claim @has_only_been_asked(old self)
  claim @wants_to_go_on == (old @wants_to_go_on or notch != old @aim)

  if notch == @aim { return }
  @go_on()
  @aim = notch
  @dragged = @way_to_aim()
  @until_drag_stops = drag_pause_time
}

// A waiting crane has its hook up already, so it's free at once, and ready for the next control.
fn Play.go_on(edit self) {
  @wants_to_go_on = true
  if @activity == :waiting_with_load { @activity = :free }
}

fn Play.way_to_aim(self) -> End? {
  if @aim == @game.stance.notch { return none }
  if @aim > @game.stance.notch { :arm } else { :tail }
}

// Moves the aim one notch at once, and then on and on until `release`, except during a rise.
pub fn Play.hold(edit self, toward: End, pair: KeyPair = :arrows) {
  claim @has_only_been_asked(old self) and @wants_to_go_on

  // Its last release may never have been reported.
  @release(toward, pair: pair)
  @nudge(toward)
  @keys_down.push(Key { toward, pair })
  @held = toward
  @until_repeat = first_repeat_time
}

// An earlier key that's still down takes over, from the next repeat.
pub fn Play.release(edit self, toward: End, pair: KeyPair = :arrows) {
  claim @has_only_been_asked(old self) and @aim == old @aim
  claim @wants_to_go_on == old @wants_to_go_on

  at = @keys_down.find(Key { toward, pair }) else return
  _ = @keys_down.remove(at)
  if at == @keys_down.size { @held = @keys_down.last()?.toward }
}

pub fn Play.release_all(edit self) {
  claim @has_only_been_asked(old self) and @aim == old @aim
  claim @wants_to_go_on == old @wants_to_go_on

  @keys_down.clear()
  @held = none
}

// A key asks for a slide whenever it's pressed or repeats, even at the arm's end.
fn Play.nudge(edit self, toward: End) {
  @go_on()
  @aim = Notch.of(@aim + toward.direction) else @aim
}

// The hook goes down once the crane is on its feet. If it's sliding, it goes down at the first
// thing that it can catch, or else where it stops.
pub fn Play.ask_to_lower(edit self) {
  claim @has_only_been_asked(old self)
  claim @promised_catch() == @game.next_catch()
  claim @wants_to_go_on == old (@wants_to_go_on or @activity is :lingering(_) | :waiting_with_load)
  claim if old @activity is :lingering(_) | :raising(_) | :waiting_with_load
      and not @game.is_finished() {
    @wants_to_lower == (old @wants_to_lower or @game.next_catch() != :nothing)
  }

  if @game.is_finished() or @activity is :lowering(_) { return }

  // A hook that has only just been down goes down again only if there's something to catch.
  has_just_been_down = @activity is :lingering(_) | :raising(_) | :waiting_with_load
  if @activity is :lingering(_) | :waiting_with_load { @go_on() }
  if has_just_been_down and @game.next_catch() == :nothing { return }
  @wants_to_lower = true
  @was_asked_while_rising = @activity == :rising
}

// Time passes in short ticks, so that a slow screen plays the same game as a fast one.
pub fn Play.advance(edit self, seconds: F64) -> List<Happening> {
  // Nothing is kept back for a later call, so the page hears of each change just once.
  claim @happenings.is_empty()
  claim if old @happenings.is_empty() { accounts_for(result, old @game, @game) }

  // Left alone, a level crane with a grip goes up, or else its sigh is that much nearer its end.
  // The microsecond is for rounding.
  spec start = old @sigh_so_far()
  spec is_due_to_rise = old @is_poised() and 0.0 <= seconds <= 10.0 and start.abs() <= sigh_time
  claim if is_due_to_rise and not result.has(:rose) {
    @is_sighing() and @waited >= start + seconds - 1e-6
  }

  ticks = (seconds / longest_tick).ceil().to_int_clamped(1, 1000)
  tick = seconds / F64(ticks)
  for done in 0..ticks {
    invariant if old @happenings.is_empty() { accounts_for(@happenings, old @game, @game) }
    invariant if done == 0 { identical(self, old self) }
    invariant if is_due_to_rise and done > 0 and times_in(@happenings, :rose) == 0 {
      @is_sighing() and keeps_time(@waited, start, tick, done)
    }

    proof ticks_are_short(seconds, ticks)
    proof first_tick_keeps_time(start, tick)
    proof next_tick_keeps_time(@waited, start, tick, done)
    @tick(tick)
  }

  proof ticks_add_up(@waited, start, seconds, ticks)
  replace(edit @happenings, [])
}

fn Play.tick(edit self, seconds: F64) {
  claim @game.plate == old @game.plate and @happenings.starts_with(old @happenings)
  claim @steps_as_worked_up_to(old self, seconds)
  claim @announces_its_step(old self)
  claim @announces_its_catch(old self)
  claim @keeps_its_tally(old self)
  claim @keeps_its_promise(old self)
  claim @lingers_as_asked(old self)
  claim @waits_with_load_as_asked(old self)
  claim @sketches_its_catch(old self)

  // A crane never slips while its hook is on the way to save it.
  claim if old @is_nearing_balance() { @game.stance.floor >= old @game.stance.floor }

  // Nothing else keeps a wait going once it has had its time, not even a press of Lower.
  claim if old @activity == :free and @is_overdue() {
    @pending is :slip(_) and old @is_nearing_balance()
  }

  // No wait counts time that hasn't passed, or that was spent on something else.
  claim @waited == 0.0 or @goes_on_waiting(old self, seconds)
  claim @elapsed == 0.0
    or (identical(@elapsed, old @elapsed + seconds) and identical(@activity, old @activity))

  // A sigh or a teeter loses no time while it's still due there, unless the hook catches something.
  claim if old @is_waiting()
      and @game.stance.pace == old @game.stance.pace
      and @game.next_step() == old @pending
      and @activity is :free | :lowering(:nothing) | :raising(:nothing) {
    @goes_on_waiting(old self, seconds)
  }

  // A sigh that's left alone gains each tick's time, until it has enough.
  claim if old @is_poised() {
    if old @pending == :rise and old @waited + seconds >= sigh_time {
      @announces(:rose, old self)
    } else {
      @is_poised()
        and @pending == :rise
        and identical(@waited, if old @pending == :rise { old @waited + seconds } else { 0.0 })
    }
  }

  if @activity == :waiting_with_load { return }

  // This is asked before the hook slides, so that even the briefest turn back is seen.
  is_being_saved = @is_being_saved()
  if @activity is not :lowering(_) | :lingering(_) { @slide_hook(seconds) }
  @elapsed += seconds
  if @activity == :free {
    @waited += seconds
    @act_freely(seconds, is_being_saved)
  } else if @activity is :lingering(outcome) {
    if @wants_to_go_on { @begin(:raising(outcome)) }
  } else if @progress() >= 1.0 {
    @finish_activity()
  }
}

// Whether the hook is on its way in the direction that would end a teeter.
fn Play.is_being_saved(self) -> Bool {
  claim result == @is_nearing_balance()

  toward = @way_to_aim() else @held else @dragged else return false
  @game.stance.is_steadied_by(toward, @game.plate.building, @game.load())
}

fn Play.slide_hook(edit self, seconds: F64) {
  proved require @activity is not :lowering(_)
  claim @game.stance == @takeoff(old self) and @game.has_caught(:nothing, old @game)
  claim @game.sketches == old @game.sketches
  claim @game.plate == old @game.plate and @happenings.starts_with(old @happenings)
  claim @keeps_its_tally(old self)
  claim every told: Happening {
    told is :slid | :snagged or times_in(@happenings, told) == times_in(old @happenings, told)
  }

  @until_repeat -= seconds
  @until_slide -= seconds
  @until_drag_stops -= seconds
  if @until_drag_stops <= 0.0 { @dragged = none }

  // The hook waits out a rise. That time still counts, so it can set off at once afterward.
  if @activity == :rising { return }
  if @held is some(toward) and @until_repeat <= 0.0 {
    @until_repeat = repeat_time
    @nudge(toward)
  }

  way = @way_to_aim() else return
  if @until_slide > 0.0 { return }

  // A hook that's waiting to go down stays over the first thing that it can catch.
  if @wants_to_lower and @game.next_catch() != :nothing { return }
  @until_slide = slide_time
  if @game.slide(way) {
    @happenings.push(:slid)
  } else {
    @aim = @game.stance.notch
    if @held == way { @held = none }
    @happenings.push(:snagged)
  }
}

fn Play.begin(edit self, activity: Activity) {
  proved require activity is not :lingering(_)
    | :waiting_with_load
    | :raising(:lifted(_) | :favor(_))
  proved require if activity == :rising { @game.is_level() }
  proved require if activity is :lowering(outcome) {
    outcome == @game.next_catch() and @aim == @game.stance.notch
  }

  // A lowering that catches nothing only pauses a sigh or a teeter, if that's still due.
  is_pause =
    activity == :lowering(:nothing) or @activity is :lowering(:nothing) | :raising(:nothing)
  if not (is_pause and @pending is :rise | :slip(_) and @pending == @game.next_step()) {
    @pending = :rest
    @waited = 0.0
  }

  @activity = activity
  @elapsed = 0.0
  @momentum = 0.0
}

fn Play.finish_activity(edit self) {
  if @activity == :rising { return @finish_rise() }
  finished = @activity
  @begin(:free)
  match finished {
    :lowering(outcome) => {
      @game.lower()
      @happenings.push(:caught(outcome))
      lingers = outcome is :delivered(_) and not @game.is_finished() and not @is_in_a_hurry()
      @activity = if lingers { :lingering(outcome) } else { :raising(outcome) }
    }
    :raising(:lifted(_) | :favor(_)) => {
      goes_on = @is_in_a_hurry() or @wants_to_lower or @game.next_step() == :rise
      if not goes_on { @activity = :waiting_with_load }
    }
    else => {}
  }
}

fn Play.is_in_a_hurry(self) -> Bool { @wants_to_go_on or not @keys_down.is_empty() }

fn Play.finish_rise(edit self) {
  @begin(:free)

  // The first thing that the hook can catch may be right beneath it.
  if not @lower_if_due() { @slide_hook(0.0) }
}

// Returns true if the hook has started down.
fn Play.lower_if_due(edit self) -> Bool {
  proved require @activity == :free
  claim if result {
    @activity is :lowering(_) and old @wants_to_lower
  } else {
    identical(self, old self)
  }

  claim identical(@game, old @game) and @happenings == old @happenings

  if not @wants_to_lower { return false }
  outcome = @game.next_catch()
  if outcome == :nothing and @has_slide_to_finish() { return false }
  @wants_to_lower = false
  @wants_to_go_on = false
  @aim = @game.stance.notch
  @begin(:lowering(outcome))
  true
}

// A held key doesn't usually delay the hook's going down, but a rise has kept it from its slide.
fn Play.has_slide_to_finish(self) -> Bool {
  if @aim != @game.stance.notch { return true }
  @was_asked_while_rising
    and @held is some(toward)
    and Notch.of(@aim + toward.direction) is not none
}

fn Play.act_freely(edit self, seconds: F64, is_being_saved: Bool) {
  proved require @activity == :free
  claim @announces_its_step(old self)
  claim @announces_its_catch(old self)
  claim @keeps_its_tally(old self)
  claim if @is_overdue() { @pending is :slip(_) and is_being_saved }

  step = @game.next_step()
  if step == :rise and @pending == :rise and @waited >= stillness_time and not @has_sighed {
    @has_sighed = true
    @happenings.push(:sighed)
  }

  is_wait_over = step == @pending and match step {
    :rise => @waited >= sigh_time
    :slip(_) => @waited >= teeter_time and not is_being_saved
    else => false
  }

  // A wait that's over can't be paused, or a press on every tick would put off its step for ever.
  may_lower = not is_wait_over or @game.next_catch() != :nothing
  if may_lower and @lower_if_due() { return }
  @work_up_to(step)
  match @pending {
    :shuffle(end) => @shuffle(end, seconds)
    :rise if is_wait_over => {
      @game.step()
      @happenings.push(:rose)
      @begin(:rising)
    }
    :slip(mishap) if is_wait_over => {
      @begin(:falling(@pace()))
      @game.step()
      @happenings.push(:slipped(mishap))
    }
    else => {}
  }
}

fn Play.work_up_to(edit self, step: Step) {
  proved require @activity == :free

  if step == @pending { return }
  @pending = step
  @has_sighed = false
  @waited = 0.0
  match step {
    :slip(_) => @happenings.push(:teetered)
    :tug => @happenings.push(:snagged)
    :rise | :rest | :lean | :shuffle(_) => {}
  }
}

fn Play.shuffle(edit self, toward: End, seconds: F64) {
  proved require @activity == :free and @game.next_step() == :shuffle(toward)

  direction = F64(toward.direction)
  @momentum = min(@momentum + seconds / time_to_full_speed, 1.0)
  @drift += direction * @momentum * @paces_a_second() * seconds
  if @drift * direction <= 0.5 { return }
  @drift -= direction
  @game.step()
  @happenings.push(:stepped)
}

// The further it is from level, the faster it goes.
fn Play.paces_a_second(self) -> F64 {
  notches_off = F64(plumb_line(@game.load(), @game.stance.notch).abs()) / 4.0
  min(2.6 * notches_off, 5.5)
}

// The rest of this file is what the claims mean. `earlier` is the play as it was before a call.

// The hook is up, and nothing is under way or asked for.
spec fn Play.is_at_rest(self) -> Bool {
  @activity == :free
    and @pending is not :rise | :slip(_)
    and @waited == 0.0
    and @aim == @game.stance.notch
    and not @wants_to_lower
    and @keys_down.is_empty()
    and @dragged is none
    and @happenings.is_empty()
}

// A control changes only what's wanted of the hook. It moves nothing, and cuts nothing short but a
// wait with a new load, which is over as soon as the player wants to go on.
spec fn Play.has_only_been_asked(self, earlier: Play) -> Bool {
  goes_on = earlier.activity == :waiting_with_load and @wants_to_go_on
  identical(@game, earlier.game)
    and identical(@activity, if goes_on { :free } else { earlier.activity })
    and @pending == earlier.pending
    and identical(@elapsed, earlier.elapsed)
    and identical(@waited, earlier.waited)
    and @happenings == earlier.happenings
    and @keeps_its_promise(earlier)
}

// What the hook is over, if the player has asked for it to go down.
spec fn Play.promised_catch(self) -> Catch {
  if @wants_to_lower or @activity is :lowering(_) { @game.next_catch() } else { :nothing }
}

// A catch that's promised stays so until it's made.
spec fn Play.keeps_its_promise(self, earlier: Play) -> Bool {
  promised = earlier.promised_catch()
  promised == :nothing or @promised_catch() == promised or @announces(:caught(promised), earlier)
}

// The crane lingers after any delivery but the last, unless a key is down or a slide was asked for.
// Then nothing moves and nothing is said, and the hook comes up only once the player asks.
spec fn Play.lingers_as_asked(self, earlier: Play) -> Bool {
  match earlier.activity {
    :lingering(made) => identical(@game, earlier.game)
      and @happenings == earlier.happenings
      and @activity == (if earlier.wants_to_go_on { :raising(made) } else { :lingering(made) })
    :lowering(:delivered(_)) if @activity != earlier.activity => (@activity is :lingering(_))
      == (not @game.is_finished() and earlier.keys_down.is_empty() and not earlier.wants_to_go_on)
    :lowering(_) => @activity is not :lingering(_) and @wants_to_go_on == earlier.wants_to_go_on
    else => @activity is not :lingering(_) and not (@activity is :lowering(_) and @wants_to_go_on)
  }
}

// The crane has a load, and is just as it was sketched on getting that.
spec fn Play.is_as_it_lifted(self) -> Bool {
  @game.carried is not none
    and @game.sketches.size > 1
    and @game.matches(@game.latest_sketch())
    and @aim == @game.stance.notch
}

// Once a new load is up the crane waits, unless it's level beneath stone, a key is down, or a slide
// or a delivery was asked for. Then time changes nothing at all. On the way up, no asking is
// forgotten or made up.
spec fn Play.waits_with_load_as_asked(self, earlier: Play) -> Bool {
  is_left_alone = earlier.keys_down.is_empty() and not earlier.wants_to_go_on
  waits = is_left_alone and not earlier.wants_to_lower and not earlier.is_level_beneath_stone()
  match earlier.activity {
    :waiting_with_load => identical(self, earlier)
    :raising(:lifted(_) | :favor(_)) if @activity != earlier.activity => @activity
      == if waits { :waiting_with_load } else { :free }
    :raising(:lifted(_) | :favor(_)) => (if earlier.wants_to_go_on { @wants_to_go_on })
      and if is_left_alone { not @wants_to_go_on }
    else => @activity != :waiting_with_load
  }
}

spec fn Play.is_level_beneath_stone(self) -> Bool {
  @game.is_level()
    and @game.plate.building.ledge(@game.stance.floor + 1, @game.stance.pace) == :stone
}

// The crane is level and beneath stone, and nothing is being asked of its hook. This names only the
// movements that it has to finish first, so that no way of standing still is let off.
spec fn Play.is_poised(self) -> Bool {
  @activity is not :rising | :falling(_) | :lowering(_) | :raising(_)
    and @is_level_beneath_stone()
    and @aim == @game.stance.notch
    and @held is none
    and not @wants_to_lower
}

spec fn Play.is_sighing(self) -> Bool {
  @is_poised() and @pending == :rise and -sigh_time <= @waited < sigh_time
}

// A new sigh takes a tick to begin.
spec fn Play.sigh_so_far(self) -> F64 {
  if @pending == :rise { @waited } else { -longest_tick }
}

// The crane is sighing or teetering, or has paused in that to lower its hook for nothing.
spec fn Play.is_waiting(self) -> Bool {
  @pending is :rise | :slip(_) and @activity is :free | :lowering(:nothing) | :raising(:nothing)
}

spec fn Play.is_overdue(self) -> Bool {
  (@pending == :rise and @waited >= sigh_time) or (@pending is :slip(_) and @waited >= teeter_time)
}

// It's the same wait, and has gained the tick's time only if the hook was up.
spec fn Play.goes_on_waiting(self, earlier: Play, seconds: F64) -> Bool {
  @pending == earlier.pending
    and identical(
      @waited,
      if earlier.activity == :free { earlier.waited + seconds } else { earlier.waited },
    )
}

// The hook has further to go that way, or a key or a drag is about to ask for more. Nothing blocks
// it.
spec fn Play.is_on_its_way(self, toward: End) -> Bool {
  to_go = (@aim - @game.stance.notch) * toward.direction
  (to_go > 0 or (to_go == 0 and (@held else @dragged) == toward))
    and @game.stance.slid(toward, @game.plate.building, @game.load()) is not none
}

// The crane's ledge bears it, and its hook is on its way toward the point of balance.
spec fn Play.is_nearing_balance(self) -> Bool {
  reading = plumb_line(@game.load(), @game.stance.notch)
  @game.plate.building.bears(@game.stance.floor, @game.stance.pace, @game.load())
    and ((reading < 0 and @is_on_its_way(:arm)) or (reading > 0 and @is_on_its_way(:tail)))
}

// Where the crane stood once its hook had slid, and before its feet moved.
spec fn Play.takeoff(self, earlier: Play) -> Stance {
  Stance { ..earlier.game.stance, notch: @game.stance.notch }
}

spec fn times_in(happenings: [Happening], told: Happening) -> Int {
  happenings.count(it => it == told)
}

spec fn Play.announces(self, happening: Happening, earlier: Play) -> Bool {
  times_in(@happenings, happening) > times_in(earlier.happenings, happening)
}

// The crane takes no step but the rules' own, and changes floor only after a whole sigh or teeter.
spec fn Play.steps_as_worked_up_to(self, earlier: Play, seconds: F64) -> Bool {
  (from, to) = (@takeoff(earlier), @game.stance)
  if to == from { return true }
  if to != from.stepped(earlier.game.plate.building, earlier.game.load()) { return false }
  step = from.next_step(earlier.game.plate.building, earlier.game.load())
  waited = earlier.waited + seconds
  earlier.activity == :free and match step {
    :rise => earlier.pending == step and waited >= sigh_time and @activity == :rising
    :slip(_) => earlier.pending == step and waited >= teeter_time and @activity is :falling(_)
    else => @pending == step
  }
}

// Each step is announced as what it is, and no other is announced.
spec fn Play.announces_its_step(self, earlier: Play) -> Bool {
  (from, to) = (@takeoff(earlier), @game.stance)
  step = from.next_step(earlier.game.plate.building, earlier.game.load())
  @announces(:rose, earlier) == (to.floor > from.floor)
    and @announces(:stepped, earlier) == (to.floor == from.floor and to != from)
    and every mishap: Mishap {
      @announces(:slipped(mishap), earlier) == (to.floor < from.floor and step == :slip(mishap))
    }
}

// The catch that's announced is the one that the hook went down for, and the one that's made.
// Nothing changes hands without one.
spec fn Play.announces_its_catch(self, earlier: Play) -> Bool {
  if earlier.activity is :lowering(made) and @activity != earlier.activity {
    @game.has_caught(made, earlier.game)
      and (@activity == :raising(made) or @activity == :lingering(made))
      and every told: Catch { @announces(:caught(told), earlier) == (told == made) }
  } else {
    @game.has_caught(:nothing, earlier.game)
      and every told: Catch { not @announces(:caught(told), earlier) }
  }
}

// A catch is sketched on the very tick that it's made, and nothing else is.
spec fn Play.sketches_its_catch(self, earlier: Play) -> Bool {
  if earlier.activity is :lowering(made) and @activity != earlier.activity {
    @game.has_sketched(made, earlier.game)
  } else {
    @game.sketches == earlier.game.sketches
  }
}

spec fn floors_gained(happenings: [Happening]) -> Int {
  happenings.count(it => it == :rose) - happenings.count(it => it is :slipped(_))
}

spec fn favors_in(happenings: [Happening]) -> Int {
  happenings.count(it => it is :caught(:favor(_)))
}

// Nothing is announced twice, so the announcements add up to the floor and the favors.
spec fn Play.keeps_its_tally(self, earlier: Play) -> Bool {
  @game.stance.floor - floors_gained(@happenings)
      == earlier.game.stance.floor - floors_gained(earlier.happenings)
    and @game.favors - favors_in(@happenings) == earlier.game.favors - favors_in(earlier.happenings)
}

spec fn accounts_for(happenings: [Happening], before: Game, after: Game) -> Bool {
  after.stance.floor == before.stance.floor + floors_gained(happenings)
    and after.favors == before.favors + favors_in(happenings)
    and after.is_home.size == before.is_home.size
    and every i in 0..after.is_home.size {
      after.is_home[i] == (before.is_home[i] or times_in(happenings, :caught(:delivered(i))) > 0)
    }
}
