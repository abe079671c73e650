// Why rounding loses next to none of the time that's cut into ticks.
part of play

// Whether a timer that began at `start` has counted `done` ticks, give or take their rounding.
spec fn keeps_time(timer: F64, start: F64, tick: F64, done: Int) -> Bool {
  opaque

  timer >= start + F64(done) * tick - F64(done) * 1e-10
}

proof fn ticks_are_short(seconds: F64, ticks: Int) {
  require ticks == (seconds / longest_tick).ceil().to_int_clamped(1, 1000)
  claim if 0.0 <= seconds <= 10.0 { 0.0 <= seconds / F64(ticks) <= longest_tick + 1e-12 }
}

proof fn first_tick_keeps_time(start: F64, tick: F64) {
  claim if start.abs() <= sigh_time and 0.0 <= tick <= longest_tick + 1e-12 {
    keeps_time(start + tick, start, tick, 1) and keeps_time(0.0, -longest_tick, tick, 1)
  }
}

proof fn next_tick_keeps_time(timer: F64, start: F64, tick: F64, done: Int) {
  require 0 <= done <= 1000
  claim if timer.abs() <= sigh_time
      and start.abs() <= sigh_time
      and 0.0 <= tick <= 1.0
      and keeps_time(timer, start, tick, done) {
    keeps_time(timer + tick, start, tick, done + 1)
  }
}

proof fn ticks_add_up(timer: F64, start: F64, seconds: F64, ticks: Int) {
  require 1 <= ticks <= 1000
  claim if timer.abs() <= sigh_time
      and start.abs() <= sigh_time
      and 0.0 <= seconds <= 10.0
      and keeps_time(timer, start, seconds / F64(ticks), ticks) {
    timer >= start + seconds - 1e-6
  }
}
