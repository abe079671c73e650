import ./captions
import ./controls { Controls }
import ./double_clicks
import ./graphics
import ./journal
import ./notes { FieldNotes }
import ./rules/balance { End }
import ./rules/keys { KeyPair }
import ./session
import ./stage { Stage }
import ./toolbar { Toolbar }

// Only finishing a plate changes its record.
claim never uses journal.Journal.record except [session.record_finish]

view Page() {
  <main
    class="spread light"
    on.mount={
      double_clicks.ignore_stray_presses()
      graphics.watch()
    }
    on.keydown={press(event)}
    on.keyup={if sliding_key(event) is some((end, pair)) { session.release(end, pair) }}
  >
    <header class="title">
      <h1>"The Lesser Climbing Crane"</h1>
      <p>"Grus turrita minor, drawn from life"</p>
    </header>
    <section class="plate">
      <h2>"Plate {session.chapter.numeral} · {session.game.plate.title}"</h2>
      <Stage/>
      <Legend/>
    </section>
    <aside class="notes">
      <FieldNotes key={session.chapter}/>
    </aside>
    <Toolbar/>
  </main>
}

view Legend() {
  // The advice takes a search, so it follows the activity and not every frame of the play.
  live activity = session.play.activity
  live advice = captions.advice(session.game, @activity, session.route)

  <div class="legend">
    <div class="captions">
      if session.shows_frontispiece {
        <p class="remark">
          "It shuffles toward its heavier end, and climbs only when perfectly level."
        </p>
        <p class="advice">"You may move nothing but its hook."</p>
      } else {
        <p class="remark" role="status">{session.remark}</p>
        <p class="advice">{@advice}</p>
      }
    </div>
    <Controls/>
  </div>
}

fn sliding_key(event: KeyEvent) -> (End, KeyPair)? {
  match event.code {
    "ArrowLeft" => (:tail, :arrows)
    "ArrowRight" => (:arm, :arrows)
    "KeyA" => (:tail, :letters)
    "KeyD" => (:arm, :letters)
    else => none
  }
}

// Many keyboards have Z in another place, and some have none.
fn is_z(event: KeyEvent) -> Bool { event.key is "z" | "Z" or event.code == "KeyZ" }

fn press(event: KeyEvent) {
  if event.ctrl or event.alt or event.meta or session.is_over { return }
  if sliding_key(event) is some((end, pair)) {
    event.prevent_default()
    if not event.repeat { session.hold(end, pair) }
  } else if event.code is "Space" | "ArrowDown" | "KeyS" {
    event.prevent_default()
    if not event.repeat { session.lower() }
  } else if event.code == "KeyP" and not event.repeat {
    session.toggle_standing_back()
  } else if is_z(event) and not event.repeat {
    session.turn_back()
  }
}
