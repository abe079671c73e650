// The second half of a double click or tap, and presses that leave the focus behind.
import test_tabs { BrowserTab, css, wait }
import ./climbs { armchair_home, reopen, save }
import ./player { heading, is_standing_back, position, remark, take_the_crib_up, tally, wait_for }

with test_tabs

type Pointer = mouse | finger

const dabbles = "It dabbles, and finds nothing."

fn middle_of(tab: BrowserTab, target: Str) -> (F64, F64) {
  area = tab.bounding_box(target)
  (area.x + area.width / 2.0, area.y + area.height / 2.0)
}

// Clicks or taps whatever is at that point of the window.
fn press_at(tab: BrowserTab, pointer: Pointer, point: (F64, F64)) {
  y = point.1 - tab.bounding_box(css("html")).y
  match pointer {
    :mouse => {
      tab.point_at(css("html"), point.0, y)
      tab.pointer_down()
      tab.pointer_up()
    }
    :finger => {
      tab.finger_down(css("html"), point.0, y)
      tab.finger_up()
    }
  }
}

fn finish_plate_one(tab: BrowserTab) {
  save(tab, :cottage, armchair_home + [(2, 20, 10)])
  tab.click("Plates")
  tab.click(css(".contents button", showing: "Pudding Lane"))
  tab.press("p")
  take_the_crib_up(tab)
  wait(1s)
}

fn piano_home(window: (Int, Int) = (1280, 800)) -> BrowserTab {
  reopen(:terrace, [(0, 0, 10), (1, 28, 3)], window: window)
}

test "after a double click on Turn to Plate II, Space lowers the hook and the piano stays home" {
  set_time_limit(120s)
  tab = piano_home()
  finish_plate_one(tab)
  tab.double_click("Turn to Plate II")
  wait(3s)
  expect heading(tab) == "Plate II · Bellwether Terrace" and is_standing_back(tab)
  tab.press("space")
  wait(1s)
  expect remark(tab) == dabbles and tally(tab) == "1 of 4 home"
  tab.reload()
  expect tally(tab) == "1 of 4 home"
}

fn press_and_slide_off(tab: BrowserTab, target: Str) {
  tab.hover(target)
  tab.pointer_down()
  tab.point_at(css("h1"), 5, 5)
  tab.pointer_up()
}

test "Space turns back if the player has tabbed to Turn back, and not after a press that slid off" {
  set_time_limit(120s)
  tab = piano_home()
  tab.click("Begin observing")
  press_and_slide_off(tab, "Turn back")
  tab.press("space")
  wait(1s)
  expect remark(tab) == dabbles and tally(tab) == "1 of 4 home"

  tab.reload()
  tab.click("Begin observing")
  for _ in 0..3 { tab.press("tab") }
  expect tab.is_focused("Turn back")
  tab.press("space")
  expect tally(tab) == "0 of 4 home"
}

test "a double click or tap leaves a saved climb standing back, and a tap a second later lowers" {
  set_time_limit(180s)
  (pointer, window) = each((Pointer.mouse, (900, 700)), (Pointer.finger, (390, 760)))
  tab = reopen(:cottage, armchair_home, window: window)
  for label in ["Begin observing", "Pudding Lane", "Close"] {
    if label != "Begin observing" {
      tab.reload()
      tab.click("Begin observing")
      tab.click("Plates")
      wait(1s)
    }

    point = middle_of(tab, css("button", showing: label))
    for _ in 0..2 { press_at(tab, pointer, point) }
    wait(1s)
    expect is_standing_back(tab) and position(tab) == "The crane, on floor 2 of 3"
    expect remark(tab).starts_with("The armchair still has the dent")
    press_at(tab, pointer, middle_of(tab, css(".scene")))
    wait_for(tab, dabbles)
  }
}
