// When the browser restarts its graphics, it wipes canvases, both on the screen and off it.
import browser
import ./session

// A canvas that's keyed by this is made and painted afresh once the browser can draw again.
pub var restarts = 0

// This hears of every canvas on the screen. The sheets off it are lost along with the plate's.
pub fn watch() {
  document.on_contextlost(_ => session.stand_back(), capture: true)
  document.on_contextrestored(_ => @restarts += 1, capture: true)
}

// Some browsers have no way to tell.
pub fn is_lost(pen: CanvasRenderingContext2D) -> Bool {
  pen.is_context_lost() catch _ { false }
}
