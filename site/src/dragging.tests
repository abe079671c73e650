// A finger on the picture, on a phone, where the page scrolls.
import test_tabs { BrowserTab, css, wait }
import ./climbs { armchair_home, reopen }
import ./picture { is_drawn_at }
import ./player { is_standing_back, lift_the_bathtub, position }

with test_tabs

fn on_a_phone() -> BrowserTab {
  tab = reopen(:cottage, armchair_home, window: (390, 760))
  tab.click("Begin observing")
  wait(1s)
  tab
}

fn scrolled_by(tab: BrowserTab) -> F64 { -tab.bounding_box(css("html")).y }

// Each point is measured from where the finger came down. Returns true if the page scrolled.
fn swipe(tab: BrowserTab, path: [(F64, F64)]) -> Bool {
  tab.finger_down(css(".scene"), 150, 400)
  before = scrolled_by(tab)
  for (dx, dy) in path {
    tab.finger_move(css(".scene"), 150.0 + dx, 400.0 + dy + scrolled_by(tab) - before)
  }

  tab.finger_up()
  scrolled_by(tab) != before
}

test "a swipe up the picture scrolls the page, and leaves a saved climb standing back" {
  set_time_limit(120s)
  tab = on_a_phone()
  expect swipe(tab, [(0.0, -150.0)])
  wait(5s)
  expect is_standing_back(tab) and position(tab) == "The crane, on floor 2 of 3"
}

test "a slanting flick scrolls and leaves the crane waiting, and a sideways drag ends the wait" {
  set_time_limit(120s)
  tab = on_a_phone()
  tab.click("Start over")
  lift_the_bathtub(tab)
  wait(1s)
  tab.scroll_by(css("h1"), 0, -2000)
  expect swipe(tab, [(96.0, -288.0)])
  wait(3s)
  expect tab.value("Slide the hook") == "5"
  expect is_drawn_at(tab, 0, 0)

  expect not swipe(tab, [(44.0, 0.0)])
  wait(2s)
  expect tab.value("Slide the hook") == "7"
  expect not is_drawn_at(tab, 0, 0)
}

// A thumb may set off one way and then go another, so it's the browser that says which scroll.
test "any swipe either scrolls the page and asks nothing, or slides the hook by its travel" {
  set_time_limit(5m)
  tab = on_a_phone()
  tab.click("Start over")
  start = each((0.0, 0.0), (10.0, 0.0), (-13.0, 0.0), (0.0, -10.0), (30.0, 0.0))
  for (dx, dy) in [
    (0.0, -90.0), (0.0, 90.0), (40.0, -90.0), (-60.0, -60.0), (60.0, 50.0), (-44.0, 0.0),
    (12.0, 0.0),
  ] {
    tab.press("z")
    tab.scroll_by(css(".scene"), 0, 100.0 - scrolled_by(tab))
    end = (start.0 + dx, start.1 + dy)
    scrolls = swipe(tab, [start, end])
    notch = if scrolls { 4.0 } else { 4.0 + (end.0 / 22.0).round() }
    expect (end, is_standing_back(tab), tab.value("Slide the hook"))
      == (end, scrolls, notch.to_fixed(0))
  }
}
