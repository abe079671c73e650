// Dragging across the picture slides the hook, and a tap lowers it.
import ./rules/balance { Notch, last_notch }
import ./session

const pixels_to_a_notch = 22.0
const longest_tap = 8.0

type Drag { pointer: Int, from_x: F64, from_y: F64, from_notch: Notch, is_tap: Bool = true }

var drag: Drag? = none

task let_go_on_turning_back {
  restart on session.turns_back

  @drag = none
}

// The newest finger takes over, so one whose end was never reported can't block the rest.
pub fn press(event: PointerEvent) {
  if event.button != 0 { return }
  @drag = Drag { pointer: event.id, from_x: event.x, from_y: event.y, from_notch: session.play.aim }
}

pub fn move(event: PointerEvent) {
  current = drag_for(event) else return
  travel = event.x - current.from_x
  if current.is_tap and travel.hypot(event.y - current.from_y) <= longest_tap { return }
  @drag = Drag { ..current, is_tap: false }
  notch = F64(current.from_notch) + travel / pixels_to_a_notch
  session.aim_at(notch.round().to_int_clamped(1, last_notch))
}

pub fn lift(event: PointerEvent) {
  if drag_for(event) is some(current) and current.is_tap { session.lower() }
  cancel(event)
}

pub fn cancel(event: PointerEvent) {
  if drag_for(event) is not none { @drag = none }
}

fn drag_for(event: PointerEvent) -> Drag? {
  if @drag?.pointer == event.id { @drag } else { none }
}
