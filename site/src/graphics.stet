// When the browser restarts its graphics, it wipes canvases, both on the screen and off it.
//
// The game mustn't go on unseen, and it takes both functions here to see to that. `watch` stands
// back at the moment of the loss, even one that's over before the next frame. But any key would set
// the game going again, so `stand_back_while_lost` holds it on each frame until the browser can
// draw.
import browser
import ./session

// A canvas that's keyed by this is made and painted afresh once the browser can draw again.
pub var restarts = 0

// This hears of every canvas on the screen. The sheets off it are lost along with the plate's.
pub fn watch() {
  document.on_contextlost(_ => session.stand_back(), capture: true)
  document.on_contextrestored(_ => @restarts += 1, capture: true)
}

pub fn stand_back_while_lost(pen: CanvasRenderingContext2D) {
  // Some browsers have no way to tell.
  is_lost = pen.is_context_lost() catch _ { false }
  if is_lost { session.stand_back() }
}
