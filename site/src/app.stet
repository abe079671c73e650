import ./captions
import ./controls { Controls }
import ./notes { FieldNotes }
import ./rules/balance { End }
import ./session
import ./stage { Stage }
import ./toolbar { Toolbar }

view Page() {
  <main
    class="spread light"
    on.keydown={press(event)}
    on.keyup={if end_for(event) is some(end) { session.release(end) }}
  >
    <header class="title">
      <h1>"The Lesser Climbing Crane"</h1>
      <p>"Grus turrita minor, drawn from life"</p>
    </header>
    <section class="plate">
      <h2>"Plate {session.chapter.numeral} · {session.game.plate.title}"</h2>
      <Stage/>
      <Legend/>
    </section>
    <aside class="notes">
      <FieldNotes key={session.chapter}/>
    </aside>
    <Toolbar/>
  </main>
}

view Legend() {
  <div class="legend">
    <div class="captions">
      if session.shows_frontispiece {
        <p class="remark">
          "It shuffles toward its heavier end, and climbs only when perfectly level."
        </p>
        <p class="advice">"You may move nothing but its hook."</p>
      } else {
        <p class="remark" role="status">{session.remark}</p>
        <p class="advice">{captions.advice(session.game, session.route)}</p>
      }
    </div>
    <Controls/>
  </div>
}

fn end_for(event: KeyEvent) -> End? {
  match event.code {
    "ArrowLeft" | "KeyA" => :tail
    "ArrowRight" | "KeyD" => :arm
    else => none
  }
}

fn press(event: KeyEvent) {
  if event.ctrl or event.alt or event.meta or session.is_over { return }
  if end_for(event) is some(end) {
    event.prevent_default()
    if not event.repeat { session.hold(end) }
  } else if event.code is "Space" | "ArrowDown" | "KeyS" {
    event.prevent_default()
    if not event.repeat { session.lower() }
  } else if event.code == "KeyP" and not event.repeat {
    session.toggle_standing_back()
  }
}
