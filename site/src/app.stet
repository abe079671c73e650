import ./rules/balance { End }
import ./session
import ./stage { Stage }

view Page() {
  <main
    on.keydown={press(event)}
    on.keyup={if end_for(event) is some(end) { session.release(end) }}
  >
    <Stage/>
  </main>
}

fn end_for(event: KeyEvent) -> End? {
  match event.code {
    "ArrowLeft" | "KeyA" => :tail
    "ArrowRight" | "KeyD" => :arm
    else => none
  }
}

fn press(event: KeyEvent) {
  if event.ctrl or event.alt or event.meta { return }
  if end_for(event) is some(end) {
    event.prevent_default()
    if not event.repeat { session.hold(end) }
  } else if event.code is "Space" | "ArrowDown" | "KeyS" {
    event.prevent_default()
    if not event.repeat { session.lower() }
  }
}
