// The records and the bookmark, as they're kept from one visit to the next.
import test_tabs { css, open_blank_tab, open_tab, wait }
import ./climbs { armchair_home, reopen, save }
import ./player {
  choose_plate, heading, is_standing_back, listing_of, lower_when_told, open_game, slide_to,
  take_the_crib_up, tally, wait_for,
}

with test_tabs

test "the last plate's button begins the book again, and a reload opens that plate afresh" {
  set_time_limit(180s)
  tab = open_tab("/")
  tab.set_frame_rate(4)
  save(tab, :observatory, [
    (0, 20, 5), (1, 2, 5), (0, 6, 5), (3, 26, 5), (3, 31, 5), (4, 0, 2), (4, 0, 8), (6, 25, 5),
    (6, 22, 5), (7, 2, 5), (7, 22, 10),
  ])
  choose_plate(tab, :observatory)
  tab.press("p")
  wait_for(tab, "draws itself up")
  slide_to(tab, 5)
  lower_when_told(tab, "The lightest thing goes highest")
  wait(1s)
  expect tab.is_visible("Finis. Begin again")

  if each(true, false) {
    tab.click("Finis. Begin again")
    expect heading(tab) == "Plate I · Pudding Lane" and tally(tab) == "0 of 3 home"
  } else {
    tab.reload()
    expect heading(tab) == "Plate VI · The Old Observatory" and tally(tab) == "0 of 6 home"
  }

  expect is_standing_back(tab)
  tab.click("Plates")
  expect tab.texts(css(".record"))[5] == "climbed unaided"
}

test "finishing a plate moves the bookmark on to the next" {
  set_time_limit(120s)
  tab = reopen(:cottage, armchair_home + [(2, 20, 10)])
  tab.press("p")
  take_the_crib_up(tab)
  tab.reload()
  expect heading(tab) == "Plate II · Bellwether Terrace"
}

test "a journal that can't be read opens the book at its first plate" {
  tab = open_blank_tab()
  tab.store(:local, "journal", `{"bookmark": "lighthouse"}`)
  tab.visit("/")
  expect heading(tab) == "Plate I · Pudding Lane"
}

test "the sound stays off once it's turned off" {
  tab = open_game()
  expect tab.attribute("Sound", "aria-pressed") == "true"
  tab.click("Sound")
  tab.reload()
  expect tab.attribute("Sound", "aria-pressed") == "false"
}

test "the list of plates counts the favors that each one took" {
  tab = open_blank_tab()
  tab.store(
    :local,
    "journal",
    `{"sightings": [{"chapter": "seaside", "favors": 1}, {"chapter": "terrace", "favors": 2}]}`,
  )
  tab.visit("/")
  tab.click("Plates")
  expect tab.texts(css(".record"))[..3]
    == ["not yet climbed", "climbed with 2 favors", "climbed with 1 favor"]
}

test "two tabs keep each other's changes to the journal, and its finished plates" {
  set_time_limit(120s)
  (first, second) = (open_tab("/"), open_tab("/"))
  second.store(:local, "journal", `{"sightings": [{"chapter": "terrace", "favors": 2}]}`)
  first.click("Plates")
  second.click("Sound")
  first.click(listing_of(:seaside))
  second.reload()
  expect heading(second) == "Plate III · Marine Parade"
  expect second.attribute("Sound", "aria-pressed") == "false"
  second.click("Start over")
  second.click("Plates")
  expect second.texts(css(".record"))[..2] == ["not yet climbed", "climbed with 2 favors"]
}
