import test_tabs { BrowserTab, css, open_tab, wait }
import ./player {
  choose_plate, deliver_the_armchair, deliver_the_bathtub, deliver_the_crib, heading,
  lift_the_bathtub, lower_when_told, open_game, position, slide_to, take_the_crib_up, tally,
  wait_for, whereabouts,
}

with test_tabs

test "finishing a plate ends on the roof, is remembered, and leads to the next" {
  set_time_limit(180s)
  tab = open_game()
  deliver_the_bathtub(tab)
  deliver_the_armchair(tab)
  expect whereabouts(tab) == ["home", "home", "waiting"]
  deliver_the_crib(tab)
  tab.press("space")
  wait(2s)
  expect position(tab) == "The crane, on floor 3 of 3"
  expect tab.texts(css(".outcome")) == ["Everything is home, without a single favor."]

  tab.press("enter")
  expect heading(tab) == "Plate II · Bellwether Terrace"
  expect tally(tab) == "0 of 4 home"
  tab.reload()
  expect heading(tab) == "Plate II · Bellwether Terrace"
  tab.click("Plates")
  expect tab.texts(css(".record"))[..2] == ["climbed unaided", "not yet climbed"]
}

test "a favor is counted at the end of its plate, and in the list of plates" {
  set_time_limit(180s)
  tab = open_game()
  deliver_the_bathtub(tab)
  slide_to(tab, 14)
  wait_for(tab, "It runs out of ledge.")
  tab.press("space")
  wait_for(tab, "The neighbors float the armchair over")
  slide_to(tab, 6)
  wait_for(tab, "Bring the hook above Mrs. Adeyemi, to the left.")
  slide_to(tab, 5)
  lower_when_told(tab, "She gives it the window.")
  slide_to(tab, 8)
  lower_when_told(tab, "It takes up the crib")
  take_the_crib_up(tab)
  wait(2s)
  expect tab.texts(css(".outcome")) == ["Everything is home, with 1 favor from the neighbors."]

  // A plate that's finished starts afresh when it's chosen again, and keeps its record.
  tab.click("Plates")
  tab.press("enter")
  expect tally(tab) == "0 of 3 home"
  tab.reload()
  tab.click("Plates")
  expect tab.texts(css(".record"))[..2] == ["climbed with 1 favor", "not yet climbed"]
}

test "starting over in the middle of a climb puts everything back" {
  tab = open_game()
  lift_the_bathtub(tab)
  slide_to(tab, 3)
  wait_for(tab, "draws itself up")
  tab.click("Start over")
  wait(2s)
  expect position(tab) == "The crane, on floor 0 of 3" and tab.value("Slide the hook") == "4"
  expect whereabouts(tab) == ["waiting", "waiting", "goes last"]
}

fn progress(tab: BrowserTab) -> (Text, Text, List<Text>) {
  (heading(tab), position(tab), whereabouts(tab))
}

// The buttons are found on the page, so that a new one is tried too.
test "no button in the toolbar ends a climb but Start over, and nor does its own plate's" {
  set_time_limit(120s)
  tab = open_game()
  deliver_the_bathtub(tab)
  climb = progress(tab)
  for label in tab.texts(css(".toolbar button")) {
    if label == "Start over" { continue }
    tab.click(label)
    tab.press("escape")
    expect progress(tab) == climb
  }

  tab.click("Plates")
  ways_back = tab.texts(css("dialog button"))
    .filter(label => not Chapter.all[1..].any(other => label.contains(other.plate().title)))
  expect ways_back.size >= 2
  for label in ways_back {
    tab.click(css("dialog button", text: label))
    expect progress(tab) == climb
    tab.click("Plates")
  }
}

test "time stops while the player stands back or reads the list of plates" {
  tab = open_game()
  lift_the_bathtub(tab)
  slide_to(tab, 3)
  tab.click(each("Stand back", "Plates"))
  wait(3s)
  expect position(tab) == "The crane, on floor 0 of 3"
  tab.press("escape")
  tab.press("p")
  wait(3s)
  expect position(tab) == "The crane, on floor 1 of 3"
}

test "Show the way stays on through Start over and another plate, but not a reload" {
  tab = open_game()
  tab.click("Show the way")
  tab.click("Start over")
  choose_plate(tab, :terrace)
  expect tab.attribute("Show the way", "aria-pressed") == "true"
  tab.reload()
  expect tab.attribute("Show the way", "aria-pressed") == "false"
}

test "Start over turns the frontispiece, and takes back a bookmark that another tab has moved" {
  tab = open_tab("/")
  tab.store(:local, "journal", `{"bookmark": "seaside"}`)
  tab.click("Start over")
  expect not tab.is_visible("Begin observing")
  tab.reload()
  expect tab.is_visible("Begin observing") and heading(tab) == "Plate I · Pudding Lane"
}
