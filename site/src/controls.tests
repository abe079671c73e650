import test_tabs { BrowserTab, css, wait }
import ./player {
  bob_side, go_on, lift_the_bathtub, open_game, position, reading, slide_to, start_to_rise,
  wait_for, whereabouts,
}

with test_tabs

test "the plumb line hangs toward the heavier end, and says how far off the hook is" {
  tab = open_game()
  lift_the_bathtub(tab)
  expect whereabouts(tab) == ["aloft", "waiting", "goes last"]
  for (notch, words, side) in [
    (6, "3 notches too far out", 1.0),
    (2, "1 notch too close in", -1.0),
    (3, "Level", 0.0),
  ] {
    slide_to(tab, notch)
    wait(600ms)
    expect reading(tab) == words and bob_side(tab) == side
  }
}

test "the plumb line stays at its mark when the slider moves during a rise, even through a pause" {
  set_time_limit(120s)
  tab = open_game()
  start_to_rise(tab)
  slide_to(tab, 12)
  wait(750ms)
  expect reading(tab) == "Level, and rising" and bob_side(tab) == 0.0

  is_paused = each(false, true)
  if is_paused {
    tab.press("p")
    wait(5s)
    expect reading(tab) == "Level, and rising" and bob_side(tab) == 0.0
  }

  expect tab.value("Slide the hook") == "12"
  if is_paused { tab.press("p") }
  wait(1250ms)
  expect reading(tab) == "9 notches too far out" and bob_side(tab) == 1.0
}

test "taps during a rise add up, and tip the crane only once it stands" {
  set_time_limit(120s)
  tab = open_game()
  start_to_rise(tab)
  tab.press("right")
  is_undone = each(false, true)
  if is_undone { tab.press("left") }
  wait(750ms)
  expect reading(tab) == "Level, and rising" and bob_side(tab) == 0.0
  wait(625ms)
  expect reading(tab)
    == if is_undone { "Level, but nothing to grip" } else { "1 notch too far out" }
}

test "a key that's held and let go during a rise counts as one notch" {
  set_time_limit(120s)
  tab = open_game()
  start_to_rise(tab)
  tab.key_down("right")
  wait(600ms)
  tab.key_up("right")
  expect reading(tab) == "Level, and rising" and tab.value("Slide the hook") == "4"
  wait(1500ms)
  expect reading(tab) == "1 notch too far out" and tab.value("Slide the hook") == "4"
}

test "a slide and a press of Space during a rise take the bathtub home from the second bay" {
  set_time_limit(120s)
  tab = open_game()
  lift_the_bathtub(tab)
  go_on(tab)
  wait(1875ms)
  slide_to(tab, 3)
  wait_for(tab, "Level, and rising")
  slide_to(tab, 12)
  tab.press("space")
  wait(750ms)
  expect reading(tab) == "Level, and rising"
  wait_for(tab, "Mr. Oddie has got in with his hat on.")
}

test "a tap during the sigh keeps the crane in the street" {
  set_time_limit(120s)
  tab = open_game()
  lift_the_bathtub(tab)
  slide_to(tab, 3)
  wait(1s)
  expect reading(tab) == "Level"
  tab.press("right")
  wait(1500ms)
  expect reading(tab) == "1 notch too far out"
  expect position(tab) == "The crane, on floor 0 of 3"
}

test "a press of Space every second doesn't keep the crane from rising" {
  set_time_limit(120s)
  tab = open_game()
  lift_the_bathtub(tab)
  slide_to(tab, 3)
  wait(625ms)
  for _ in 0..4 {
    tab.press("space")
    wait(1s)
  }

  expect position(tab) == "The crane, on floor 1 of 3"
}

test "the hook slides during a slip, and the plumb line follows it" {
  set_time_limit(120s)
  tab = open_game()
  start_to_rise(tab)
  slide_to(tab, 6)
  wait_for(tab, "It runs out of ledge.")
  slide_to(tab, 2)

  // The descent takes 1.6 seconds.
  wait(750ms)
  expect reading(tab) == "1 notch too close in" and bob_side(tab) == -1.0
}

// How far the bob's string is turned from straight down, toward the arm.
fn bob_degrees(tab: BrowserTab) -> F64 {
  (string, pin) = (tab.bounding_box(css(".bob line")), tab.bounding_box(css(".plumb-line circle")))
  across = string.x + string.width / 2.0 - pin.x - pin.width / 2.0
  down = string.y + string.height / 2.0 - pin.y - pin.height / 2.0
  across.atan2(down).to_degrees()
}

test "the bob under the plate hangs at its own angle for each notch" {
  set_time_limit(120s)
  tab = open_game()
  lift_the_bathtub(tab)
  angles = [-16.4, -9.3, 0.0, 9.3, 16.4, 21.5, 25.4, 28.6, 31.2, 33.4, 35.4, 37.1, 38.7, 40.1]
  for i, degrees in angles {
    slide_to(tab, i + 1)
    wait(625ms)
    expect (bob_degrees(tab) - degrees).abs() < 0.2
  }
}
