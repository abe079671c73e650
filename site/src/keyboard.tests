// The sliding keys, as they're held, tapped and let go.
import test_tabs { wait }
import ./player {
  deliver_the_armchair, deliver_the_bathtub, is_standing_back, open_game, position, slide_to,
  wait_for,
}

with test_tabs

test "a held key slides the hook until it's let go, and the browser keeps its own shortcuts" {
  tab = open_game()
  tab.key_down("right")
  wait(1500ms)
  tab.key_up("right")
  tab.press("a")
  tab.press("ctrl+left")
  wait(1s)
  expect tab.value("Slide the hook") == "13"
}

test "no tap of another key stops one that's held" {
  set_time_limit(120s)
  tab = open_game()
  keys = [("right", "14"), ("d", "14"), ("left", "1"), ("a", "1")]
  for (held, notch) in keys {
    for (tapped, _) in keys {
      if tapped == held { continue }
      tab.key_down(held)
      wait(100ms)
      tab.press(tapped)
      wait(1250ms)
      tab.key_up(held)
      expect (held, tapped, tab.value("Slide the hook")) == (held, tapped, notch)
      slide_to(tab, 7)
    }
  }
}

test "a teeter from notch 1 is saved by a late key or the slider, but not by the wrong key" {
  set_time_limit(180s)
  tab = open_game()
  deliver_the_bathtub(tab)
  deliver_the_armchair(tab)
  slide_to(tab, 1)
  for control in ["right", "slider", "left"] {
    wait_for(tab, "It teeters at the edge.")
    wait(600ms)
    if control == "slider" { slide_to(tab, 14) } else { tab.key_down(control) }
    wait(2s)
    expect (position(tab), tab.value("Slide the hook"))
      == if control == "left" {
        ("The crane, on floor 1 of 3", "1")
      } else {
        ("The crane, on floor 2 of 3", "14")
      }

    if control != "slider" { tab.key_up(control) }
    slide_to(tab, 1)
  }
}

test "a key that's held when the player stands back doesn't go on sliding the hook" {
  tab = open_game()
  tab.key_down("right")
  tab.press("p")
  tab.press("p")
  wait(1s)
  expect tab.value("Slide the hook") == "5"
}

test "leaving for another tab stands back, and lets go of a held key" {
  set_time_limit(120s)
  tab = open_game()
  tab.key_down("right")
  tab.hide()
  tab.show()
  expect is_standing_back(tab)
  tab.click("Stand back")
  wait(1s)
  expect tab.value("Slide the hook") == "5"
}

test "standing back, the list of plates and leaving the tab each let go of both keys" {
  set_time_limit(120s)
  tab = open_game()
  tab.key_down("right")
  tab.key_down("left")
  match each("Stand back", "Plates", "another tab") {
    "Stand back" => tab.click("Stand back")
    "Plates" => {
      tab.click("Plates")
      tab.key_up("left")
      tab.key_up("right")
      tab.click("Close")
    }
    else => {
      tab.hide()
      tab.show()
    }
  }

  expect tab.value("Slide the hook") == "4"
  tab.click("Stand back")
  wait(1s)
  expect not is_standing_back(tab)
  expect tab.value("Slide the hook") == "4"

  // Neither is left to take over from a later key.
  tab.press("d")
  wait(1s)
  expect tab.value("Slide the hook") == "5"
}
