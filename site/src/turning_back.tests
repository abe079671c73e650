// Turning back, on the page.
import test_tabs { css, wait }
import ./picture { is_mr_oddie_lit, shows_crane_at }
import ./player {
  advice, deliver_the_bathtub, dent, is_standing_back, lift_the_bathtub, lingering_at_the_brink,
  lower_when_told, open_game, position, reading, remark, slide_to, stand_back, start_to_rise,
  take_the_crib_up, tally, wait_for, whereabouts,
}

with test_tabs

const opening = "A juvenile, at the foot of a building, wondering."

test "a favor that's undone isn't counted, and a finished plate can't be turned back" {
  set_time_limit(180s)
  tab = lingering_at_the_brink()
  tab.press("space")
  wait_for(tab, "It runs out of ledge.")
  expect position(tab) == "The crane, on floor 1 of 3"
  expect advice(tab)
    == "Nothing is within reach. Turn back, or lower the hook and the neighbors will help."
  tab.press("space")
  wait_for(tab, "The neighbors float the crib over")
  slide_to(tab, 11)
  wait_for(tab, "1 notch too far out")

  tab.press("z")
  expect position(tab) == "The crane, on floor 1 of 3" and tab.value("Slide the hook") == "10"
  expect whereabouts(tab) == ["home", "home", "aloft"] and remark(tab).starts_with("The neighbors")
  tab.press("z")
  expect position(tab) == "The crane, on floor 2 of 3" and tab.value("Slide the hook") == "10"
  expect whereabouts(tab) == ["home", "home", "waiting"] and remark(tab) == dent

  slide_to(tab, 13)
  lower_when_told(tab, "It takes up the crib")
  take_the_crib_up(tab)
  tab.click("Turn back")
  wait(1s)
  tab.press("z")
  expect tab.texts(css(".outcome")) == ["Everything is home, without a single favor."]
  expect tab.is_visible("Turn to Plate II") and not is_standing_back(tab)
  tab.click("Plates")
  expect tab.texts(css(".record"))[0] == "climbed unaided"
}

test "turning back during a rise drops the slide, the Lower and the key that were waiting" {
  set_time_limit(120s)
  tab = open_game()
  start_to_rise(tab)
  tab.key_down("right")
  slide_to(tab, 14)
  tab.press("space")
  tab.press("z")
  wait(1s)
  expect position(tab) == "The crane, on floor 0 of 3" and whereabouts(tab)[0] == "aloft"
  expect tab.value("Slide the hook") == "5" and reading(tab) == "2 notches too far out"
  expect is_standing_back(tab)
  expect advice(tab).starts_with("Take it 1 floor up.")

  tab.press("p")
  wait(2s)
  expect tab.value("Slide the hook") == "5" and remark(tab).starts_with("It takes up the bathtub")

  // It has shuffled, so this press tears nothing out.
  tab.press("z")
  expect whereabouts(tab)[0] == "aloft"
}

test "the picture turns back too, as far as the first sketch" {
  set_time_limit(120s)
  tab = open_game()
  deliver_the_bathtub(tab)
  stand_back(tab)
  expect is_mr_oddie_lit(tab) and not shows_crane_at(tab, 0, 0)
  tab.click("Turn back")
  wait(250ms)
  expect not is_mr_oddie_lit(tab) and shows_crane_at(tab, 0, 0)

  for _ in 0..2 {
    tab.click("Turn back")
    expect whereabouts(tab) == ["waiting", "waiting", "goes last"]
    expect remark(tab) == opening and tab.value("Slide the hook") == "4"
  }

  // The button doesn't keep Space for itself.
  tab.press("space")
  wait_for(tab, "It dabbles")
}

test "Z does nothing behind the list of plates, or with Ctrl" {
  set_time_limit(120s)
  tab = open_game()
  lift_the_bathtub(tab)
  tab.press("ctrl+z")
  tab.click("Plates")
  tab.press("z")
  tab.click(css("dialog h2"))
  tab.press("z")
  tab.click("Close")
  expect whereabouts(tab)[0] == "aloft"
  tab.press("z")
  expect whereabouts(tab)[0] == "waiting"
}

test "Z at the frontispiece turns that, and the climb behind it" {
  set_time_limit(120s)
  tab = open_game()
  deliver_the_bathtub(tab)
  tab.reload()
  expect tab.is_visible("Begin observing")
  tab.press("z")
  expect not tab.is_visible("Begin observing") and is_standing_back(tab)
  expect position(tab) == "The crane, on floor 0 of 3"
  expect whereabouts(tab)[0] == "aloft" and tally(tab) == "0 of 3 home"
}
