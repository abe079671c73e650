import test_tabs { wait }
import ./player { bob_side, open_game, reading, slide_to, start_to_rise }

with test_tabs

test "the plumb line stays at its mark when the slider moves during a rise, even through a pause" {
  set_time_limit(120s)
  tab = open_game()
  start_to_rise(tab)
  slide_to(tab, 12)
  wait(750ms)
  expect reading(tab) == "Level, and rising" and bob_side(tab) == 0.0

  is_paused = each(false, true)
  if is_paused {
    tab.press("p")
    wait(5s)
    expect reading(tab) == "Level, and rising" and bob_side(tab) == 0.0
  }

  expect tab.value("Slide the hook") == "12"
  if is_paused { tab.press("p") }
  wait(1250ms)
  expect reading(tab) == "9 notches too far out" and bob_side(tab) == 1.0
}
