// Lingering and turning back, on the page.
import test_tabs { BrowserTab, css, wait }
import ./art/shapes { Point }
import ./picture { Picture, is_mr_oddie_lit, shows_crane_at }
import ./player {
  advice, deliver_the_bathtub, go_on, is_standing_back, lift_the_bathtub, lower_when_told,
  open_game, position, reading, remark, slide_to, stand_back, start_to_rise, take_the_crib_up,
  tally, wait_for, whereabouts,
}

with test_tabs

const opening = "A juvenile, at the foot of a building, wondering."
const dent = "The armchair still has the dent of Mr. Adeyemi in it. She gives it the window."

// The armchair has just gone in at notch 10, from the left end of floor 2.
fn lingering_at_the_brink() -> BrowserTab {
  tab = open_game()
  deliver_the_bathtub(tab)
  slide_to(tab, 13)
  lower_when_told(tab, "It takes up the armchair")

  // It edges along until there's first something to grip.
  for _ in 0..80 {
    if reading(tab) == "Level" { break }
    for notch in [7, 6] {
      slide_to(tab, notch)
      wait(250ms)
    }
  }

  wait_for(tab, "draws itself up")
  slide_to(tab, 10)
  tab.press("space")
  wait_for(tab, dent)
  expect tab.value("Slide the hook") == "10"
  tab
}

test "the crane lingers at the brink for as long as it's left, and a held key walks it away" {
  set_time_limit(180s)
  tab = lingering_at_the_brink()
  tab.set_frame_rate(4)
  wait(30s)
  expect position(tab) == "The crane, on floor 2 of 3"
  expect remark(tab) == dent and reading(tab) == "Tail heavier, no load"

  // These are in her window: her green coat, the pink armchair, the hook's pulley and the light.
  tab.press("p")
  wait(3s)
  picture = Picture(tab, :cottage)
  (coat, chair) = (picture.color(Point(477, -256)), picture.color(Point(505, -266)))
  expect coat.g > coat.r and chair.r - chair.g > 35 and chair.g - chair.b < 30
  expect picture.color(Point(502, -296)).g < 170 and picture.color(Point(490, -295)).g > 220

  tab.key_down("right")
  wait_for(tab, "Lower the hook now, to lift the crib.")
  expect position(tab) == "The crane, on floor 2 of 3" and tab.value("Slide the hook") == "14"
}

test "a crane that lingers at the brink is said to teeter only once it goes on" {
  set_time_limit(180s)
  tab = lingering_at_the_brink()
  wait(2s)
  expect advice(tab) == "It will teeter when it goes on. Tip it the other way!"
  tab.click("Lower the hook")
  wait(1s)
  expect advice(tab) == "It teeters at the edge. To save it, tip it the other way!"
}

test "a favor that's undone isn't counted, and a finished plate can't be turned back" {
  set_time_limit(180s)
  tab = lingering_at_the_brink()
  tab.press("space")
  wait_for(tab, "It runs out of ledge.")
  expect position(tab) == "The crane, on floor 1 of 3"
  expect advice(tab)
    == "Nothing is within reach. Turn back, or lower the hook and the neighbors will help."
  tab.press("space")
  wait_for(tab, "The neighbors float the crib over")
  slide_to(tab, 11)
  wait_for(tab, "1 notch too far out")

  tab.press("z")
  expect position(tab) == "The crane, on floor 1 of 3" and tab.value("Slide the hook") == "10"
  expect whereabouts(tab) == ["home", "home", "aloft"] and remark(tab).starts_with("The neighbors")
  tab.press("z")
  expect position(tab) == "The crane, on floor 2 of 3" and tab.value("Slide the hook") == "10"
  expect whereabouts(tab) == ["home", "home", "waiting"] and remark(tab) == dent

  slide_to(tab, 13)
  lower_when_told(tab, "It takes up the crib")
  take_the_crib_up(tab)
  tab.click("Turn back")
  wait(1s)
  tab.press("z")
  expect tab.texts(css(".outcome")) == ["Everything is home, without a single favor."]
  expect tab.is_visible("Turn to Plate II") and not is_standing_back(tab)
  tab.click("Plates")
  expect tab.texts(css(".record"))[0] == "climbed unaided"
}

test "turning back during a rise drops the slide, the Lower and the key that were waiting" {
  set_time_limit(120s)
  tab = open_game()
  start_to_rise(tab)
  tab.key_down("right")
  slide_to(tab, 14)
  tab.press("space")
  tab.press("z")
  wait(1s)
  expect position(tab) == "The crane, on floor 0 of 3" and whereabouts(tab)[0] == "aloft"
  expect tab.value("Slide the hook") == "5" and reading(tab) == "2 notches too far out"
  expect is_standing_back(tab)
  expect advice(tab).starts_with("Take it 1 floor up.")

  tab.press("p")
  wait(2s)
  expect tab.value("Slide the hook") == "5" and remark(tab).starts_with("It takes up the bathtub")

  // It has shuffled, so this press tears nothing out.
  tab.press("z")
  expect whereabouts(tab)[0] == "aloft"
}

test "the picture turns back too, as far as the first sketch" {
  set_time_limit(120s)
  tab = open_game()
  deliver_the_bathtub(tab)
  stand_back(tab)
  expect is_mr_oddie_lit(tab) and not shows_crane_at(tab, 0, 0)
  tab.click("Turn back")
  wait(250ms)
  expect not is_mr_oddie_lit(tab) and shows_crane_at(tab, 0, 0)

  for _ in 0..2 {
    tab.click("Turn back")
    expect whereabouts(tab) == ["waiting", "waiting", "goes last"]
    expect remark(tab) == opening and tab.value("Slide the hook") == "4"
  }

  // The button doesn't keep Space for itself.
  tab.press("space")
  wait_for(tab, "It dabbles")
}

test "turning back ends a drag of the picture or the slider, and a tap" {
  set_time_limit(120s)
  tab = open_game()
  lift_the_bathtub(tab)
  go_on(tab)
  (target, travel) = each((css(".scene"), 60.0), (css(".arm input"), 60.0), (css(".scene"), 0.0))
  tab.point_at(target, 120, 20)
  tab.pointer_down()
  tab.point_at(target, 120.0 + travel, 20)
  wait(2s)
  expect (tab.value("Slide the hook") == "5") == (travel == 0.0)
  tab.press("z")
  tab.point_at(target, 120.0 + 2.0 * travel, 20)
  tab.pointer_up()
  expect tab.value("Slide the hook") == "5" and is_standing_back(tab)
}

test "Z does nothing behind the list of plates, or with Ctrl" {
  set_time_limit(120s)
  tab = open_game()
  lift_the_bathtub(tab)
  tab.press("ctrl+z")
  tab.click("Plates")
  tab.press("z")
  tab.click(css("dialog h2"))
  tab.press("z")
  tab.click("Close")
  expect whereabouts(tab)[0] == "aloft"
  tab.press("z")
  expect whereabouts(tab)[0] == "waiting"
}

test "Z at the frontispiece turns that, and the climb behind it" {
  set_time_limit(120s)
  tab = open_game()
  deliver_the_bathtub(tab)
  tab.reload()
  expect tab.is_visible("Begin observing")
  tab.press("z")
  expect not tab.is_visible("Begin observing") and is_standing_back(tab)
  expect position(tab) == "The crane, on floor 0 of 3"
  expect whereabouts(tab)[0] == "aloft" and tally(tab) == "0 of 3 home"
}
