// The wait after a lift or a favor, on the page.
import test_tabs { BrowserTab, wait }
import ./climbs { reopen }
import ./picture { color_at, is_drawn_at }
import ./player {
  advice, deliver_the_bathtub, is_standing_back, lift_the_bathtub, lower_when_told, open_game,
  position, reading, remark, slide_to, wait_for, whereabouts,
}

with test_tabs

fn touch_nothing(tab: BrowserTab) {
  tab.set_frame_rate(4)
  wait(30s)
  tab.set_frame_rate(8)
}

test "the crane waits with the bathtub, through a pause and the list of plates, until a tap" {
  set_time_limit(180s)
  tab = open_game()
  lift_the_bathtub(tab)
  touch_nothing(tab)
  expect remark(tab).starts_with("It takes up the bathtub")
  expect reading(tab) == "2 notches too far out" and is_drawn_at(tab, 0, 0)
  bathtub = color_at(tab, 101, -40)
  expect bathtub.g - bathtub.r > 15

  tab.press("p")
  wait(1s)
  tab.click("Plates")
  tab.press("space")
  tab.press("p")
  wait(2s)
  expect not is_standing_back(tab) and is_drawn_at(tab, 0, 0)

  tab.press("right")
  wait(2s)
  expect tab.value("Slide the hook") == "6" and not is_drawn_at(tab, 0, 0)
}

test "a bathtub that's lifted level takes the crane up with no wait, and one at notch 5 doesn't" {
  set_time_limit(180s)
  tab = open_game()
  slide_to(tab, 14)
  wait(2s)
  slide_to(tab, 3)
  wait(625ms)
  tab.press("space")
  wait_for(tab, "It takes up the bathtub")
  expect reading(tab) == "Level"
  wait(3s)
  expect position(tab) == "The crane, on floor 1 of 3"
  expect reading(tab) == "Level, but nothing to grip"

  tab.click("Start over")
  lift_the_bathtub(tab)
  wait(3s)
  expect reading(tab) == "2 notches too far out" and is_drawn_at(tab, 0, 0)
}

test "Lower sends a waiting crane on, with its hook up and its caption unchanged" {
  set_time_limit(180s)
  tab = open_game()
  deliver_the_bathtub(tab)
  slide_to(tab, 10)
  lower_when_told(tab, "It takes up the armchair")
  touch_nothing(tab)
  expect reading(tab) == "4 notches too far out" and is_drawn_at(tab, 1, 10)

  tab.click("Lower the hook")
  wait(2s)
  expect remark(tab).starts_with("It takes up the armchair")
  wait_for(tab, "It runs out of ledge.")
  expect position(tab) == "The crane, on floor 0 of 3"
}

test "the crane waits after a favor, and one Z undoes that" {
  set_time_limit(180s)
  tab = open_game()
  deliver_the_bathtub(tab)
  delivered = tab.stored(:local, "sketchbook/cottage")
  slide_to(tab, 14)
  wait_for(tab, "It runs out of ledge.")
  tab.press("space")
  wait_for(tab, "The neighbors float the armchair over")
  touch_nothing(tab)
  expect reading(tab) == "8 notches too far out" and is_drawn_at(tab, 0, 29)

  tab.press("z")
  expect position(tab) == "The crane, on floor 1 of 3" and reading(tab) == "Tail heavier, no load"
  expect whereabouts(tab) == ["home", "waiting", "goes last"]
  expect tab.stored(:local, "sketchbook/cottage") == delivered
}

test "a held key, or the slider on the way down or up, prevents the wait" {
  set_time_limit(180s)
  tab = open_game()
  tab.key_down("right")
  tab.press("space")
  wait(1375ms)
  expect whereabouts(tab)[0] == "aloft" and reading(tab) == "11 notches too far out"
  wait(1s)
  tab.key_up("right")
  expect not is_drawn_at(tab, 0, 0)

  for (delay, bathtub) in [(125ms, "waiting"), (500ms, "aloft")] {
    tab.click("Start over")
    slide_to(tab, 5)
    wait(500ms)
    tab.press("space")
    wait(delay)
    expect whereabouts(tab)[0] == bathtub
    slide_to(tab, 7)
    wait(2500ms)
    expect reading(tab) == "4 notches too far out" and not is_drawn_at(tab, 0, 0)
  }
}

// On Plate V, the bookcase is home, and the cello has just been lifted.
fn waiting_at_the_brink() -> BrowserTab {
  tab = reopen(:warehouse, [(0, 6, 14), (1, 31, 4)])
  tab.set_frame_rate(8)
  slide_to(tab, 12)
  wait_for(tab, "It teeters at the edge.")
  tab.press("space")
  wait_for(tab, "It takes up the cello")
  tab
}

test "a crane that waits at the brink teeters only once it goes on, and can back away instead" {
  set_time_limit(180s)
  tab = waiting_at_the_brink()
  touch_nothing(tab)
  expect position(tab) == "The crane, on floor 1 of 6" and reading(tab) == "3 notches too far out"
  expect advice(tab) == "It will teeter when it goes on. Tip it the other way!"

  if each(true, false) {
    tab.click("Lower the hook")
    expect advice(tab) == "It teeters at the edge. To save it, tip it the other way!"
    wait(750ms)
    expect position(tab) == "The crane, on floor 1 of 6"
    wait(375ms)
    expect position(tab) == "The crane, on floor 0 of 6"
  } else {
    slide_to(tab, 8)
    wait(3s)
    expect position(tab) == "The crane, on floor 1 of 6" and reading(tab) == "1 notch too close in"

    // It has left its sketch, so this tears nothing out.
    tab.press("z")
    expect whereabouts(tab)[1] == "aloft"
  }
}

test "a reload during the wait begins no wait" {
  set_time_limit(120s)
  tab = open_game()
  lift_the_bathtub(tab)
  wait(1s)
  tab.reload()
  tab.click("Begin observing")
  tab.press("p")
  wait(2s)
  expect whereabouts(tab)[0] == "aloft" and not is_drawn_at(tab, 0, 0)
}

test "a slide that's asked for just before Lower is dropped at the bathtub, and the crane waits" {
  set_time_limit(120s)
  tab = open_game()
  slide_to(tab, 9)
  tab.press("space")
  wait(10s)
  expect whereabouts(tab)[0] == "aloft" and tab.value("Slide the hook") == "5"
  expect reading(tab) == "2 notches too far out" and is_drawn_at(tab, 0, 0)
}
