// The strip beneath the plate: the plumb line, the arm to slide the hook along, and buttons to
// lower it and to turn back.
import ./art/pose { scale_angle, scale_ticks }
import ./captions
import ./double_clicks
import ./focus
import ./rules/balance { Notch, last_notch, plumb_line }
import ./session

pub view Controls() {
  <div class="controls">
    <PlumbLine/>
    if session.is_over { <PageTurn/> } else { <Hook/> }
  </div>
}

view PageTurn() {
  favors = session.game.favors
  next = session.chapter.next()

  <p class="outcome">
    if favors == 0 {
      "Everything is home, without a single favor."
    } else {
      "Everything is home, with {favors.with_noun("favor", "favors")} from the neighbors."
    }
  </p>
  <button class="primary large" autofocus on.click={session.turn_to(next else :cottage)}>
    if next is some(chapter) { "Turn to Plate {chapter.numeral}" } else { "Finis. Begin again" }
  </button>
}

view Hook() {
  live aim = Int(session.play.aim)

  <label class="arm">
    <span>
      "Slide the hook" <span class="keys" aria-hidden="true"><kbd>"←"</kbd><kbd>"→"</kbd></span>
    </span>
    // Turning back replaces the slider, which is the only way to end a drag of it.
    <input
      type="range"
      key={session.turns_back}
      aria-label="Slide the hook"
      min="1"
      max={last_notch}
      value={@aim}
      on.touchstart={double_clicks.ignore_stray_touch(event)}
      on.input={if Notch.of(value) is some(notch) { session.aim_at(notch) }}
    />
  </label>
  <button class="primary large" aria-label="Lower the hook" on.click={session.lower()}>
    "Lower" <span class="keys"><kbd>"Space"</kbd></span>
  </button>
  <focus.Button
    class="turn-back large"
    aria-label="Turn back"
    keeps_space
    on.use={session.turn_back()}
  >
    "Turn back" <span class="keys"><kbd>"Z"</kbd></span>
  </focus.Button>
}

view PlumbLine() {
  live reading = captions.reading(session.game, session.play.activity)

  <div class="plumb-line">
    <svg viewBox="-50 -3 100 74" aria-hidden="true">
      <path class="scale" d="M -42.2 48.2 A 64 64 0 0 0 42.2 48.2"/>
      for tick in scale_ticks {
        <line class.mark={tick == 0} y1="60" y2="69" style.rotate="{degrees(tick)}deg"/>
      }
      <g
        class="bob"
        style.rotate="{degrees(plumb_line(session.game.load(), session.game.stance.notch))}deg"
      >
        <line y2="42"/>
        <path d="M 0 40 L 6 46 0 60 -6 46 Z"/>
      </g>
      <circle r="2"/>
    </svg>
    <p>
      <small>"The plumb line"</small><span class="reading">{@reading}</span>
    </p>
  </div>
}

// CSS turns clockwise, which would swing a hanging line toward the tail.
fn degrees(reading: Int) -> F64 { -scale_angle(reading).to_degrees() }
