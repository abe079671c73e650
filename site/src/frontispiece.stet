// The first thing that a visitor sees. It lies over the plate until it's turned.
import browser
import ./art/portrait { portrait_area }
import ./focus
import ./graphics
import ./session

const sharpness = 3.5

pub view Frontispiece() {
  <div class="frontispiece">
    <canvas
      key={graphics.restarts}
      width={(portrait_area.width * sharpness).to_int_clamped()}
      height={(portrait_area.height * sharpness).to_int_clamped()}
      role="img"
      aria-label="A young tower crane on a bird's legs. A bathtub balances close in, and a crib far out."
      on.mount={if element.get_context("2d") is some(pen) { portrait.paint(pen, sharpness) }}
    ></canvas>
    <focus.Button class="primary" keeps_space autofocus on.use={session.turn_frontispiece()}>
      "Begin observing"
    </focus.Button>
  </div>
}
