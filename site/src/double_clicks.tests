// The second half of a double click or tap.
import test_tabs { BrowserTab, css, wait }
import ./climbs { armchair_home, piano_home, reopen, save }
import ./player {
  choose_plate, dabbles, heading, is_standing_back, position, remark, take_the_crib_up, tally,
  wait_for, whereabouts,
}

with test_tabs

type Pointer = mouse | finger

fn middle_of(tab: BrowserTab, target: Str) -> (F64, F64) {
  area = tab.bounding_box(target)
  (area.x + area.width / 2.0, area.y + area.height / 2.0)
}

// Clicks or taps whatever is at that point of the window.
fn press_at(tab: BrowserTab, pointer: Pointer, point: (F64, F64)) {
  front = css(if tab.count(css("dialog")) > 0 { "dialog" } else { "html" })
  area = tab.bounding_box(front)
  (x, y) = (point.0 - area.x, point.1 - area.y)
  match pointer {
    :mouse => {
      tab.point_at(front, x, y)
      tab.pointer_down()
      tab.pointer_up()
    }
    :finger => {
      tab.finger_down(front, x, y)
      tab.finger_up()
    }
  }
}

fn finish_plate_one(tab: BrowserTab) {
  save(tab, :cottage, armchair_home + [(2, 20, 10)])
  choose_plate(tab, :cottage)
  tab.press("p")
  take_the_crib_up(tab)
  wait(1s)
}

test "after a double click on Turn to Plate II, Space lowers the hook and the piano stays home" {
  set_time_limit(120s)
  tab = piano_home()
  finish_plate_one(tab)
  tab.double_click("Turn to Plate II")
  wait(3s)
  expect heading(tab) == "Plate II · Bellwether Terrace" and is_standing_back(tab)
  tab.press("space")
  wait(1s)
  expect remark(tab) == dabbles and tally(tab) == "1 of 4 home"
  tab.reload()
  expect tally(tab) == "1 of 4 home"
}

test "on a phone, the second half of a double tap doesn't drag the slider that it lands on" {
  set_time_limit(120s)
  tab = piano_home(window: (390, 760))
  finish_plate_one(tab)
  button = tab.bounding_box("Turn to Plate II")
  press_at(tab, :finger, (button.x + 12.0, button.y + 30.0))
  slider = tab.bounding_box(css(".arm input"))
  for is_second_half in [true, false] {
    (x, y) = (button.x + 12.0 - slider.x, button.y + 30.0 - slider.y)
    tab.finger_down(css(".arm input"), x, y)
    tab.finger_move(css(".arm input"), x - 8.0, y)
    tab.finger_up()
    expect (tab.value("Slide the hook") == "3") == is_second_half
    expect is_standing_back(tab) == is_second_half
    wait(1s)
  }
}

test "a double click or tap leaves a saved climb standing back, and a tap a second later lowers" {
  set_time_limit(180s)
  (pointer, window) = each((Pointer.mouse, (900, 700)), (Pointer.finger, (390, 760)))
  tab = reopen(:cottage, armchair_home, window: window)
  for label in ["Begin observing", "Pudding Lane", "Close"] {
    if label != "Begin observing" {
      tab.reload()
      tab.click("Begin observing")
      tab.click("Plates")
      wait(1s)
    }

    point = middle_of(tab, css("button", showing: label))
    for _ in 0..2 { press_at(tab, pointer, point) }
    wait(1s)
    expect is_standing_back(tab) and position(tab) == "The crane, on floor 2 of 3"
    expect remark(tab).starts_with("The armchair still has the dent")
    press_at(tab, pointer, middle_of(tab, css(".scene")))
    wait_for(tab, dabbles)
  }
}

test "a double click outside the list of plates only closes it" {
  set_time_limit(120s)
  tab = reopen(:cottage, armchair_home)
  tab.click("Begin observing")
  tab.click("Plates")
  wait(1s)
  for _ in 0..2 { press_at(tab, :mouse, (100.0, 300.0)) }
  expect not tab.is_visible("List of plates") and is_standing_back(tab)
}

test "quick presses all count on a button that stays put, and away from one that has gone" {
  set_time_limit(120s)
  tab = reopen(:cottage, armchair_home)
  (x, y) = middle_of(tab, "Begin observing")
  press_at(tab, :mouse, (x, y))
  press_at(tab, :mouse, (x, y - 45.0))
  expect not is_standing_back(tab)
  tab.double_click("Turn back")
  expect whereabouts(tab) == ["home", "waiting", "goes last"]
}

type Screen = frontispiece | list_of_plates | finished_plate | foot_of_page

fn show(tab: BrowserTab, screen: Screen) {
  bookmark = if screen == :finished_plate { "terrace" } else { "cottage" }
  tab.store(:local, "journal", "\{\"bookmark\": \"{bookmark}\"}")
  save(tab, :cottage, armchair_home)
  tab.reload()
  if screen != :frontispiece { tab.click("Begin observing") }
  match screen {
    :frontispiece => {}
    :list_of_plates => tab.click("Plates")
    :finished_plate => finish_plate_one(tab)
    :foot_of_page => tab.scroll_by(css("h1"), 0, 2000)
  }

  wait(1s)
}

fn buttons_of(screen: Screen) -> Text {
  match screen {
    :frontispiece => ".frontispiece button"
    :list_of_plates => "dialog button"
    :finished_plate => ".controls button"
    :foot_of_page => ".toolbar button"
  }
}

// What the page shows, how far it's scrolled, and which control would hear a key.
fn outcome(tab: BrowserTab) -> (Text, F64, List<Text>) {
  wait(1s)
  (
    tab.screen(),
    tab.bounding_box(css("html")).y,
    tab.texts(css(":is(button, input, dialog):focus")),
  )
}

// The buttons are found on the page, so that a new one is tried too. On a phone, any button in the
// toolbar scrolls back to the picture.
test "wherever a button's first press changes what's under the pointer, a second adds nothing" {
  set_time_limit(10m)
  (screen, pointer) = (each(Screen.all), each(Pointer.all))
  tab = piano_home(window: if pointer == :mouse { (1280, 800) } else { (390, 760) })
  show(tab, screen)
  for label in tab.texts(css(buttons_of(screen))) {
    button = css(buttons_of(screen), text: label)
    area = tab.bounding_box(button)
    (x, y) = (area.x + 12.0, area.y + area.height / 2.0)
    press_at(tab, pointer, (x, y))
    single = outcome(tab)
    is_still_there =
      tab.count(button) == 1 and tab.bounding_box(button) == area and tab.count(css("dialog")) == 0
    show(tab, screen)
    if is_still_there { continue }

    // The second half is slow and unsteady.
    press_at(tab, pointer, (x, y))
    wait(400ms)
    press_at(tab, pointer, (x + 10.0, y - 5.0))
    expect (label, outcome(tab)) == (label, single)
    show(tab, screen)
  }
}
