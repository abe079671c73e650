// Dragging across the picture slides the hook, and a tap lowers it.
import ./graphics
import ./rules/balance { Notch, last_notch }
import ./session

const pixels_to_a_notch = 22.0
const longest_tap = 8.0

// By the time a finger has gone this far, the browser has decided whether it's scrolling the page.
const longest_start_of_scroll = 16.0

// An `unsure` one is too long for a tap, and the browser may yet cancel it to scroll.
type Gesture = tap | unsure | slide

type Drag { pointer: Int, from_x: F64, from_y: F64, from_notch: Notch, gesture: Gesture = :tap }

var drag: Drag? = none

task let_go_when_interrupted {
  restart on session.turns_back, graphics.restarts

  @drag = none
}

// The newest finger takes over, so one whose end was never reported can't block the rest.
pub fn press(event: PointerEvent) {
  if event.button != 0 { return }
  @drag = Drag { pointer: event.id, from_x: event.x, from_y: event.y, from_notch: session.play.aim }
}

pub fn move(event: PointerEvent) {
  current = drag_for(event) else return
  gesture = current.gesture_at(event)
  @drag = Drag { ..current, gesture }
  if gesture == :slide { session.aim_at(current.notch_at(event)) }
}

pub fn lift(event: PointerEvent) {
  current = drag_for(event) else return
  match current.gesture {
    :tap => session.lower()
    :unsure => session.aim_at(current.notch_at(event))
    :slide => {}
  }

  @drag = none
}

pub fn cancel(event: PointerEvent) {
  if drag_for(event) is not none { @drag = none }
}

fn Drag.gesture_at(self, event: PointerEvent) -> Gesture {
  (across, down) = ((event.x - @from_x).abs(), (event.y - @from_y).abs())
  distance = across.hypot(down)
  if @gesture == :tap and distance <= longest_tap { return :tap }
  can_scroll = event.touch or event.pen
  is_sideways = distance > longest_start_of_scroll and across > down
  if @gesture == :slide or is_sideways or not can_scroll { :slide } else { :unsure }
}

fn Drag.notch_at(self, event: PointerEvent) -> Notch {
  notch = F64(@from_notch) + (event.x - @from_x) / pixels_to_a_notch
  notch.round().to_int_clamped(1, last_notch)
}

fn drag_for(event: PointerEvent) -> Drag? {
  if @drag?.pointer == event.id { @drag } else { none }
}
