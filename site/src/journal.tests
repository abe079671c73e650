// The records and the bookmark, as they're kept from one visit to the next.
import test_tabs { css, open_tab, wait }
import ./climbs { save }
import ./player {
  choose_plate, heading, is_standing_back, lower_when_told, slide_to, tally, wait_for,
}

with test_tabs

test "the last plate's button begins the book again, and a reload opens that plate afresh" {
  set_time_limit(180s)
  tab = open_tab("/")
  tab.set_frame_rate(4)
  save(tab, :observatory, [
    (0, 20, 5), (1, 2, 5), (0, 6, 5), (3, 26, 5), (3, 31, 5), (4, 0, 2), (4, 0, 8), (6, 25, 5),
    (6, 22, 5), (7, 2, 5), (7, 22, 10),
  ])
  choose_plate(tab, :observatory)
  tab.press("p")
  wait_for(tab, "draws itself up")
  slide_to(tab, 5)
  lower_when_told(tab, "The lightest thing goes highest")
  wait(1s)
  expect tab.is_visible("Finis. Begin again")

  if each(true, false) {
    tab.click("Finis. Begin again")
    expect heading(tab) == "Plate I · Pudding Lane" and tally(tab) == "0 of 3 home"
  } else {
    tab.reload()
    expect heading(tab) == "Plate VI · The Old Observatory" and tally(tab) == "0 of 6 home"
  }

  expect is_standing_back(tab)
  tab.click("Plates")
  expect tab.texts(css(".record"))[5] == "climbed unaided"
}
