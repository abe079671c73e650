// Drags and taps on the picture, by mouse and by finger.
import test_tabs { BrowserTab, css, wait }
import ./climbs { armchair_home, reopen }
import ./picture { color_at, is_drawn_at, is_green, is_red, is_yellow_at }
import ./player {
  deliver_the_armchair, deliver_the_bathtub, go_on, is_standing_back, lift_the_bathtub, open_game,
  position, reading, slide_to, stand_back, start_to_rise, wait_for, whereabouts,
}

with test_tabs

test "a drag slides the hook without lowering it, and a click lowers it" {
  tab = open_game()
  tab.point_at(css(".scene"), 400, 300)
  tab.pointer_down()
  tab.point_at(css(".scene"), 466, 310)
  tab.pointer_up()
  tab.point_at(css(".scene"), 700, 300)
  wait(1s)
  expect tab.value("Slide the hook") == "7" and whereabouts(tab)[0] == "waiting"
  tab.click(css(".scene"))
  wait_for(tab, "It takes up the bathtub")
}

fn press_along(tab: BrowserTab, path: [(F64, F64)]) {
  tab.point_at(css(".scene"), 400, 300)
  tab.pointer_down()
  for (dx, dy) in path { tab.point_at(css(".scene"), 400.0 + dx, 300.0 + dy) }
  tab.pointer_up()
  wait(500ms)
}

test "no drag is taken for a tap, whichever way it goes, but an unsteady click is" {
  set_time_limit(120s)
  tab = open_game()
  tab.press("right")
  for dx in [0.0, -30.0, 30.0] {
    for dy in [0.0, -30.0, 30.0] {
      if dx != 0.0 or dy != 0.0 { press_along(tab, [(dx, dy), (0.0, 0.0)]) }
    }
  }

  press_along(tab, [(2.0, 150.0)])
  expect whereabouts(tab)[0] == "waiting"
  press_along(tab, [(4.0, -4.0)])
  expect whereabouts(tab)[0] == "aloft"
}

test "a touch that's interrupted lowers nothing, and the next one works" {
  tab = open_game()
  tab.press("right")
  tab.finger_down(css(".scene"), 400, 300)
  tab.cancel_touch()
  wait(1s)
  expect whereabouts(tab)[0] == "waiting"
  tab.tap(css(".scene"))
  wait_for(tab, "It takes up the bathtub")
}

test "a drag during a rise leaves the crane drawn level, and slides the hook afterward" {
  set_time_limit(120s)
  tab = open_game()
  start_to_rise(tab)
  tab.point_at(css(".scene"), 400, 300)
  tab.pointer_down()
  tab.point_at(css(".scene"), 598, 300)
  tab.pointer_up()
  wait(750ms)
  stand_back(tab)
  expect reading(tab) == "Level, and rising" and tab.value("Slide the hook") == "12"

  // These are the bathtub at notch 3, the far end of the arm, and the crane's own bob.
  expect is_green(color_at(tab, 65, -220)) and not is_green(color_at(tab, 225, -200))
  expect is_red(color_at(tab, 255, -299)) and not is_red(color_at(tab, 255, -278))
  expect is_yellow_at(tab, -36, -264)

  tab.press("p")
  wait(1250ms)
  expect reading(tab) == "9 notches too far out"
}

test "an unhurried drag saves a teeter from notch 1" {
  set_time_limit(180s)
  tab = open_game()
  deliver_the_bathtub(tab)
  deliver_the_armchair(tab)
  slide_to(tab, 1)
  wait_for(tab, "It teeters at the edge.")
  wait(500ms)
  tab.set_frame_rate(30)
  tab.point_at(css(".scene"), 300, 300)
  tab.pointer_down()
  for notches in 1..=13 {
    tab.point_at(css(".scene"), 300.0 + 22.0 * F64(notches), 300)
    wait(70ms)
  }

  expect position(tab) == "The crane, on floor 2 of 3" and tab.value("Slide the hook") == "14"
  expect not tab.has_text(css(".advice"), "It teeters")
}

test "turning back ends a drag of the picture or the slider, and a tap" {
  set_time_limit(120s)
  tab = open_game()
  lift_the_bathtub(tab)
  go_on(tab)
  (target, travel) = each((css(".scene"), 60.0), (css(".arm input"), 60.0), (css(".scene"), 0.0))
  tab.point_at(target, 120, 20)
  tab.pointer_down()
  tab.point_at(target, 120.0 + travel, 20)
  wait(2s)
  expect (tab.value("Slide the hook") == "5") == (travel == 0.0)
  tab.press("z")
  tab.point_at(target, 120.0 + 2.0 * travel, 20)
  tab.pointer_up()
  expect tab.value("Slide the hook") == "5" and is_standing_back(tab)
}

// On a phone, the page scrolls.
fn on_a_phone() -> BrowserTab {
  tab = reopen(:cottage, armchair_home, window: (390, 760))
  tab.click("Begin observing")
  wait(1s)
  tab
}

fn scrolled_by(tab: BrowserTab) -> F64 { -tab.bounding_box(css("html")).y }

// Each point is measured from where the finger came down. Returns true if the page scrolled.
fn swipe(tab: BrowserTab, path: [(F64, F64)]) -> Bool {
  tab.finger_down(css(".scene"), 150, 400)
  before = scrolled_by(tab)
  for (dx, dy) in path {
    tab.finger_move(css(".scene"), 150.0 + dx, 400.0 + dy + scrolled_by(tab) - before)
  }

  tab.finger_up()
  scrolled_by(tab) != before
}

test "a swipe up the picture scrolls the page, and leaves a saved climb standing back" {
  set_time_limit(120s)
  tab = on_a_phone()
  expect swipe(tab, [(0.0, -150.0)])
  wait(5s)
  expect is_standing_back(tab) and position(tab) == "The crane, on floor 2 of 3"
}

test "a slanting flick scrolls and leaves the crane waiting, and a sideways drag ends the wait" {
  set_time_limit(120s)
  tab = on_a_phone()
  tab.click("Start over")
  lift_the_bathtub(tab)
  wait(1s)
  tab.scroll_by(css("h1"), 0, -2000)
  expect swipe(tab, [(96.0, -288.0)])
  wait(3s)
  expect tab.value("Slide the hook") == "5"
  expect is_drawn_at(tab, 0, 0)

  expect not swipe(tab, [(44.0, 0.0)])
  wait(2s)
  expect tab.value("Slide the hook") == "7"
  expect not is_drawn_at(tab, 0, 0)
}

// A thumb may set off one way and then go another, so it's the browser that says which scroll.
test "any swipe either scrolls the page and asks nothing, or slides the hook by its travel" {
  set_time_limit(5m)
  tab = on_a_phone()
  tab.click("Start over")
  start = each((0.0, 0.0), (10.0, 0.0), (-13.0, 0.0), (0.0, -10.0), (30.0, 0.0))
  for (dx, dy) in [
    (0.0, -90.0), (0.0, 90.0), (40.0, -90.0), (-60.0, -60.0), (60.0, 50.0), (-44.0, 0.0),
    (12.0, 0.0),
  ] {
    tab.press("z")
    tab.scroll_by(css(".scene"), 0, 100.0 - scrolled_by(tab))
    end = (start.0 + dx, start.1 + dy)
    scrolls = swipe(tab, [start, end])
    notch = if scrolls { 4.0 } else { 4.0 + (end.0 / 22.0).round() }
    expect (end, is_standing_back(tab), tab.value("Slide the hook"))
      == (end, scrolls, notch.to_fixed(0))
  }
}
