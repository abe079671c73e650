// The halt after a delivery, on the page.
import test_tabs { wait }
import ./picture { color_at }
import ./player { advice, dent, lingering_at_the_brink, position, reading, remark, wait_for }

with test_tabs

test "the crane lingers at the brink for as long as it's left, and a held key walks it away" {
  set_time_limit(180s)
  tab = lingering_at_the_brink()
  tab.set_frame_rate(4)
  wait(30s)
  expect position(tab) == "The crane, on floor 2 of 3"
  expect remark(tab) == dent and reading(tab) == "Tail heavier, no load"

  // These are in her window: her green coat, the pink armchair, the hook's pulley and the light.
  tab.press("p")
  wait(3s)
  (coat, chair) = (color_at(tab, 477, -256), color_at(tab, 505, -266))
  expect coat.g > coat.r and chair.r - chair.g > 35 and chair.g - chair.b < 30
  expect color_at(tab, 502, -296).g < 170 and color_at(tab, 490, -295).g > 220

  tab.key_down("right")
  wait_for(tab, "Lower the hook now, to lift the crib.")
  expect position(tab) == "The crane, on floor 2 of 3" and tab.value("Slide the hook") == "14"
}

test "a crane that lingers at the brink is said to teeter only once it goes on" {
  set_time_limit(180s)
  tab = lingering_at_the_brink()
  wait(2s)
  expect advice(tab) == "It will teeter when it goes on. Tip it the other way!"
  tab.click("Lower the hook")
  wait(1s)
  expect advice(tab) == "It teeters at the edge. To save it, tip it the other way!"
}
