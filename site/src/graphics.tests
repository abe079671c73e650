// The page's part in a restart of the graphics.
import test_tabs { css, wait }
import ./picture { is_drawn_at, shows_crane_at }
import ./player { is_standing_back, open_game, reading, start_to_rise }

with test_tabs

// test/restart_graphics.py has the browser really wipe the pictures.
test "a restart of the graphics stands back, ends a drag, and leaves the climb as it was" {
  set_time_limit(120s)
  tab = open_game()
  start_to_rise(tab)
  tab.point_at(css(".scene"), 400, 300)
  tab.pointer_down()
  tab.fire_event(css(".scene"), "contextlost")
  wait(2s)
  tab.fire_event(css(".scene"), "contextrestored")
  tab.point_at(css(".scene"), 500, 300)
  tab.pointer_up()
  wait(2s)
  expect is_standing_back(tab) and reading(tab) == "Level, and rising"
  expect tab.value("Slide the hook") == "3"

  tab.press("p")
  wait(1500ms)
  expect is_drawn_at(tab, 1, 0) and not shows_crane_at(tab, 0, 0)
}
