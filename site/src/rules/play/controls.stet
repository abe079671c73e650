// What the player can ask of the hook. Nothing here moves anything: that takes time.
part of play

const drag_pause_time = 0.1

type Wants {
  to_lower: Bool = false,
  // Lower was last pressed during a rise, so a held key gets to finish its slide first.
  to_lower_after_rise: Bool = false,
  // Since the hook last started down, the player has asked for a slide, or used Lower to go on.
  to_go_on: Bool = false,
}

// A drag asks for one notch at a time, so it's taken to go on for a moment after each.
type Drag { toward: End? = none, until_stop: F64 = 0.0 }

fn Drag.pass_time(edit self, seconds: F64) {
  @until_stop -= seconds
  if @until_stop <= 0.0 { @toward = none }
}

pub fn Play.aim_at(edit self, notch: Notch) {
  claim @has_only_been_asked(old self)
  claim @wants.to_go_on == (old @wants.to_go_on or notch != old @aim)

  if notch == @aim { return }
  @go_on()
  @aim = notch
  @drag = Drag { toward: @way_to_aim(), until_stop: drag_pause_time }
}

// A waiting crane has its hook up already, so it's free at once, and ready for the next control.
fn Play.go_on(edit self) {
  @wants.to_go_on = true
  if @activity == :waiting_with_load { @activity = :free }
}

// Moves the aim one notch at once, and then on and on until `release`, except during a rise.
pub fn Play.hold(edit self, toward: End, pair: KeyPair = :arrows) {
  claim @has_only_been_asked(old self) and @wants.to_go_on

  @nudge(toward)
  @keys.press(Key { toward, pair })
}

pub fn Play.release(edit self, toward: End, pair: KeyPair = :arrows) {
  claim @has_only_been_asked(old self) and @aim == old @aim
  claim @wants.to_go_on == old @wants.to_go_on

  @keys.release(Key { toward, pair })
}

pub fn Play.release_all(edit self) {
  claim @has_only_been_asked(old self) and @aim == old @aim
  claim @wants.to_go_on == old @wants.to_go_on

  @keys.release_all()
}

// A key asks for a slide whenever it's pressed or repeats, even at the arm's end.
fn Play.nudge(edit self, toward: End) {
  @go_on()
  @aim = Notch.of(@aim + toward.direction) else @aim
}

// The hook goes down once the crane is on its feet. If it's sliding, it goes down at the first
// thing that it can catch, or else where it stops.
pub fn Play.ask_to_lower(edit self) {
  claim @has_only_been_asked(old self)
  claim @promised_catch() == @game.next_catch()
  claim @wants.to_go_on == old (@wants.to_go_on or @activity is :lingering(_) | :waiting_with_load)
  claim if old @activity is :lingering(_) | :raising(_) | :waiting_with_load
      and not @game.is_finished() {
    @wants.to_lower == (old @wants.to_lower or @game.next_catch() != :nothing)
  }

  if @game.is_finished() or @activity is :lowering(_) { return }

  // A hook that has only just been down goes down again only if there's something to catch.
  has_just_been_down = @activity.is_halted() or @activity is :raising(_)
  if @activity.is_halted() { @go_on() }
  if has_just_been_down and @game.next_catch() == :nothing { return }
  @wants.to_lower = true
  @wants.to_lower_after_rise = @activity == :rising
}
