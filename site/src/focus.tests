// Who gets Space, and the focus.
import test_tabs { BrowserTab, css, open_tab, wait }
import ./climbs { piano_home }
import ./player {
  choose_plate, dabbles, deliver_the_bathtub, heading, open_game, remark, tally, wait_for,
}

with test_tabs

test "the frontispiece is turned by its button's keys, or by touching the hook" {
  tab = open_tab("/")
  expect tab.is_visible("Begin observing")
  tab.press(each("enter", "space", "right"))
  expect not tab.is_visible("Begin observing")
}

test "after choosing a plate or starting over, Space lowers the hook" {
  tab = open_game()
  choose_plate(tab, :warehouse)
  tab.press("space")
  wait_for(tab, "It dabbles")
  expect heading(tab) == "Plate V · Tallow Wharf"

  tab.click("Start over")
  wait_for(tab, "A juvenile")
  tab.press("space")
  wait_for(tab, "It dabbles")
}

test "Space in the list of plates goes back to the climb that's under way" {
  set_time_limit(120s)
  tab = open_game()
  deliver_the_bathtub(tab)
  tab.click("Plates")
  tab.press("space")
  expect not tab.is_visible("List of plates")
  expect tally(tab) == "1 of 3 home"
}

fn press_and_slide_off(tab: BrowserTab, target: Str) {
  tab.hover(target)
  tab.pointer_down()
  tab.point_at(css("h1"), 5, 5)
  tab.pointer_up()
}

test "Space turns back if the player has tabbed to Turn back, and not after a press that slid off" {
  set_time_limit(120s)
  tab = piano_home()
  tab.click("Begin observing")
  press_and_slide_off(tab, "Turn back")
  tab.press("space")
  wait(1s)
  expect remark(tab) == dabbles and tally(tab) == "1 of 4 home"

  tab.reload()
  tab.click("Begin observing")
  for _ in 0..3 { tab.press("tab") }
  expect tab.is_focused("Turn back")
  tab.press("space")
  expect tally(tab) == "0 of 4 home"
}

// README.md lists this as a known limit.
test "on a toolbar button that's been tabbed to, Space lowers the hook, and only Enter presses it" {
  set_time_limit(120s)
  tab = piano_home()
  tab.click("Begin observing")
  for _ in 0..7 { tab.press("tab") }
  tab.press("space")
  wait(1s)
  expect tab.is_focused("Start over") and remark(tab) == dabbles and tally(tab) == "1 of 4 home"
  tab.press("enter")
  expect not tab.is_focused("Start over") and tally(tab) == "0 of 4 home"
}

test "a press that slides off any button leaves Space to lower the hook" {
  set_time_limit(180s)
  tab = piano_home()
  tab.click("Begin observing")
  for label in tab.texts(css("button")) {
    press_and_slide_off(tab, css("button", text: label))
    tab.press("space")
    wait(500ms)
    expect (label, remark(tab), tally(tab)) == (label, dabbles, "1 of 4 home")
    tab.reload()
    tab.click("Begin observing")
  }
}
