// If a click changes what's under the pointer, the second half of a double click or tap would land
// on something that the player never aimed at. This keeps its presses and clicks from the whole
// page. A slider also has to pass its touches to `ignore_stray_touch`.
import browser

const longest_gap = 500ms
const widest_miss = 40.0

// A click outside a dialog closes it, and counts as one on the dialog.
const controls = "button, dialog"

type Click { control: Element, x: F64, y: F64, time: MonotonicTime }

var last_click: Click? = none

// Whether the latest press is such a second half.
var is_stray = false

pub fn ignore_stray_presses() {
  window.on_pointerdown(event => note_press(event), capture: true)
  window.on_mousedown(event => if @is_stray { ignore(event) }, capture: true)
  window.on_click(event => note_click(event), capture: true)
}

// The browser drags a slider for a finger even if nothing hears the press, unless the touchstart
// is prevented. To do that from the window would make every scroll wait for the page's code.
pub fn ignore_stray_touch(event: BasicEvent) {
  if @is_stray { event.prevent_default() }
}

fn note_press(event: browser.PointerEvent) {
  @is_stray = @last_click is some(click)
    and time_of(event) - click.time <= longest_gap
    and (event.client_x - click.x).hypot(event.client_y - click.y) <= widest_miss
    and not click.control.contains(document.element_from_point(click.x, click.y))

  // Its default isn't prevented, since the mousedown that moves the focus would then go unheard.
  if @is_stray { event.stop_immediate_propagation() }
}

fn note_click(event: browser.PointerEvent) {
  is_from_key = event.detail == 0
  if is_from_key { return }
  if @is_stray { return ignore(event) }
  control = event.target_element?.closest(controls) else return
  @last_click = Click { control, x: event.client_x, y: event.client_y, time: Clock.monotonic() }
}

// Painting a new plate can hold a press up for longer than a double click takes. This goes by the
// event's age, since a page test's clock isn't the one that stamps events.
fn time_of(event: Event) -> MonotonicTime {
  age_ms = Event("now").time_stamp - event.time_stamp
  Clock.monotonic() - Duration.from_ms(age_ms.to_int_clamped())
}

fn ignore(event: Event) {
  event.prevent_default()
  event.stop_immediate_propagation()
}
