import test_tabs { BrowserTab, css, open_blank_tab, open_tab, wait }
import ./player {
  choose_plate, deliver_the_armchair, deliver_the_bathtub, deliver_the_crib, heading,
  lift_the_bathtub, listing_of, lower_when_told, open_game, position, slide_to, take_the_crib_up,
  tally, wait_for, whereabouts,
}

with test_tabs

test "finishing a plate ends on the roof, is remembered, and leads to the next" {
  set_time_limit(180s)
  tab = open_game()
  deliver_the_bathtub(tab)
  deliver_the_armchair(tab)
  expect whereabouts(tab) == ["home", "home", "waiting"]
  deliver_the_crib(tab)
  tab.press("space")
  wait(2s)
  expect position(tab) == "The crane, on floor 3 of 3"
  expect tab.texts(css(".outcome")) == ["Everything is home, without a single favor."]

  tab.press("enter")
  expect heading(tab) == "Plate II · Bellwether Terrace"
  expect tally(tab) == "0 of 4 home"
  tab.reload()
  expect heading(tab) == "Plate II · Bellwether Terrace"
  tab.click("Plates")
  expect tab.texts(css(".record"))[..2] == ["climbed unaided", "not yet climbed"]
}

test "a teeter from notch 1 is saved by a late key or the slider, but not by the wrong key" {
  set_time_limit(180s)
  tab = open_game()
  deliver_the_bathtub(tab)
  deliver_the_armchair(tab)
  slide_to(tab, 1)
  for control in ["right", "slider", "left"] {
    wait_for(tab, "It teeters at the edge.")
    wait(600ms)
    if control == "slider" { slide_to(tab, 14) } else { tab.key_down(control) }
    wait(2s)
    expect (position(tab), tab.value("Slide the hook"))
      == if control == "left" {
        ("The crane, on floor 1 of 3", "1")
      } else {
        ("The crane, on floor 2 of 3", "14")
      }

    if control != "slider" { tab.key_up(control) }
    slide_to(tab, 1)
  }
}

test "an unhurried drag saves a teeter from notch 1" {
  set_time_limit(180s)
  tab = open_game()
  deliver_the_bathtub(tab)
  deliver_the_armchair(tab)
  slide_to(tab, 1)
  wait_for(tab, "It teeters at the edge.")
  wait(500ms)
  tab.set_frame_rate(30)
  tab.point_at(css(".scene"), 300, 300)
  tab.pointer_down()
  for notches in 1..=13 {
    tab.point_at(css(".scene"), 300.0 + 22.0 * F64(notches), 300)
    wait(70ms)
  }

  expect position(tab) == "The crane, on floor 2 of 3" and tab.value("Slide the hook") == "14"
  expect not tab.has_text(css(".advice"), "It teeters")
}

test "a favor is counted at the end of its plate, and in the list of plates" {
  set_time_limit(180s)
  tab = open_game()
  deliver_the_bathtub(tab)
  slide_to(tab, 14)
  wait_for(tab, "It runs out of ledge.")
  tab.press("space")
  wait_for(tab, "The neighbors float the armchair over")
  slide_to(tab, 6)
  wait_for(tab, "Bring the hook above Mrs. Adeyemi, to the left.")
  slide_to(tab, 5)
  lower_when_told(tab, "She gives it the window.")
  slide_to(tab, 8)
  lower_when_told(tab, "It takes up the crib")
  take_the_crib_up(tab)
  wait(2s)
  expect tab.texts(css(".outcome")) == ["Everything is home, with 1 favor from the neighbors."]

  // A plate that's finished starts afresh when it's chosen again, and keeps its record.
  tab.click("Plates")
  tab.press("enter")
  expect tally(tab) == "0 of 3 home"
  tab.reload()
  tab.click("Plates")
  expect tab.texts(css(".record"))[..2] == ["climbed with 1 favor", "not yet climbed"]
}

test "after choosing a plate or starting over, Space lowers the hook" {
  tab = open_game()
  choose_plate(tab, :warehouse)
  tab.press("space")
  wait_for(tab, "It dabbles")
  expect heading(tab) == "Plate V · Tallow Wharf"

  tab.click("Start over")
  wait_for(tab, "A juvenile")
  tab.press("space")
  wait_for(tab, "It dabbles")
}

test "starting over in the middle of a climb puts everything back" {
  tab = open_game()
  lift_the_bathtub(tab)
  slide_to(tab, 3)
  wait_for(tab, "draws itself up")
  tab.click("Start over")
  wait(2s)
  expect position(tab) == "The crane, on floor 0 of 3" and tab.value("Slide the hook") == "4"
  expect whereabouts(tab) == ["waiting", "waiting", "goes last"]
}

test "Space in the list of plates goes back to the climb that's under way" {
  set_time_limit(120s)
  tab = open_game()
  deliver_the_bathtub(tab)
  tab.click("Plates")
  tab.press("space")
  expect not tab.is_visible("List of plates")
  expect tally(tab) == "1 of 3 home"
}

fn progress(tab: BrowserTab) -> (Text, Text, List<Text>) {
  (heading(tab), position(tab), whereabouts(tab))
}

// The buttons are found on the page, so that a new one is tried too.
test "no button in the toolbar ends a climb but Start over, and nor does its own plate's" {
  set_time_limit(120s)
  tab = open_game()
  deliver_the_bathtub(tab)
  climb = progress(tab)
  for label in tab.texts(css(".toolbar button")) {
    if label == "Start over" { continue }
    tab.click(label)
    tab.press("escape")
    expect progress(tab) == climb
  }

  tab.click("Plates")
  ways_back = tab.texts(css("dialog button"))
    .filter(label => not Chapter.all[1..].any(other => label.contains(other.plate().title)))
  expect ways_back.size >= 2
  for label in ways_back {
    tab.click(css("dialog button", text: label))
    expect progress(tab) == climb
    tab.click("Plates")
  }
}

test "time stops while the player stands back or reads the list of plates" {
  tab = open_game()
  lift_the_bathtub(tab)
  slide_to(tab, 3)
  tab.click(each("Stand back", "Plates"))
  wait(3s)
  expect position(tab) == "The crane, on floor 0 of 3"
  tab.press("escape")
  tab.press("p")
  wait(3s)
  expect position(tab) == "The crane, on floor 1 of 3"
}

test "a journal that can't be read opens the book at its first plate" {
  tab = open_blank_tab()
  tab.store(:local, "journal", `{"bookmark": "lighthouse"}`)
  tab.visit("/")
  expect heading(tab) == "Plate I · Pudding Lane"
}

test "the sound stays off once it's turned off" {
  tab = open_game()
  expect tab.attribute("Sound", "aria-pressed") == "true"
  tab.click("Sound")
  tab.reload()
  expect tab.attribute("Sound", "aria-pressed") == "false"
}

test "the list of plates counts the favors that each one took" {
  tab = open_blank_tab()
  tab.store(
    :local,
    "journal",
    `{"sightings": [{"chapter": "seaside", "favors": 1}, {"chapter": "terrace", "favors": 2}]}`,
  )
  tab.visit("/")
  tab.click("Plates")
  expect tab.texts(css(".record"))[..3]
    == ["not yet climbed", "climbed with 2 favors", "climbed with 1 favor"]
}

test "two tabs keep each other's changes to the journal, and its finished plates" {
  set_time_limit(120s)
  (first, second) = (open_tab("/"), open_tab("/"))
  second.store(:local, "journal", `{"sightings": [{"chapter": "terrace", "favors": 2}]}`)
  first.click("Plates")
  second.click("Sound")
  first.click(listing_of(:seaside))
  second.reload()
  expect heading(second) == "Plate III · Marine Parade"
  expect second.attribute("Sound", "aria-pressed") == "false"
  second.click("Start over")
  second.click("Plates")
  expect second.texts(css(".record"))[..2] == ["not yet climbed", "climbed with 2 favors"]
}

test "leaving for another tab stands back, and lets go of a held key" {
  set_time_limit(120s)
  tab = open_game()
  tab.key_down("right")
  tab.hide()
  tab.show()
  expect player.is_standing_back(tab)
  tab.click("Stand back")
  wait(1s)
  expect tab.value("Slide the hook") == "5"
}

test "standing back, the list of plates and leaving the tab each let go of both keys" {
  set_time_limit(120s)
  tab = open_game()
  tab.key_down("right")
  tab.key_down("left")
  match each("Stand back", "Plates", "another tab") {
    "Stand back" => tab.click("Stand back")
    "Plates" => {
      tab.click("Plates")
      tab.key_up("left")
      tab.key_up("right")
      tab.click("Close")
    }
    else => {
      tab.hide()
      tab.show()
    }
  }

  expect tab.value("Slide the hook") == "4"
  tab.click("Stand back")
  wait(1s)
  expect not player.is_standing_back(tab)
  expect tab.value("Slide the hook") == "4"

  // Neither is left to take over from a later key.
  tab.press("d")
  wait(1s)
  expect tab.value("Slide the hook") == "5"
}

test "a key that's held when the player stands back doesn't go on sliding the hook" {
  tab = open_game()
  tab.key_down("right")
  tab.press("p")
  tab.press("p")
  wait(1s)
  expect tab.value("Slide the hook") == "5"
}

test "Show the way stays on through Start over and another plate, but not a reload" {
  tab = open_game()
  tab.click("Show the way")
  tab.click("Start over")
  choose_plate(tab, :terrace)
  expect tab.attribute("Show the way", "aria-pressed") == "true"
  tab.reload()
  expect tab.attribute("Show the way", "aria-pressed") == "false"
}
