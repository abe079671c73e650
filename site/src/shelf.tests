import test_tabs { BrowserTab, css, wait }
import ./picture { is_mr_oddie_lit }
import ./player {
  choose_plate, deliver_the_armchair, deliver_the_bathtub, deliver_the_crib, heading,
  is_standing_back, lift_the_bathtub, open_game, position, remark, slide_to, tally, wait_for,
  whereabouts,
}

with test_tabs

fn come_back(tab: BrowserTab) {
  tab.reload()
  tab.click("Begin observing")
  wait(500ms)
}

fn lift_the_piano(tab: BrowserTab) {
  choose_plate(tab, :terrace)
  slide_to(tab, 14)
  tab.press("space")
  wait_for(tab, "It takes up the piano")
}

// What the list of plates says of the first three.
fn listed(tab: BrowserTab) -> List<Text> {
  tab.click("Plates")
  lines = tab.texts(css(".standing"))
  tab.click("Close")
  expect lines[3..].all(line => line == "not yet climbed")
  lines[..3]
}

test "a reload reopens the latest sketch, and can be turned back from" {
  set_time_limit(120s)
  tab = open_game()
  deliver_the_bathtub(tab)
  come_back(tab)
  expect position(tab) == "The crane, on floor 1 of 3" and tally(tab) == "1 of 3 home"
  expect remark(tab).starts_with("Mr. Oddie has got in") and is_mr_oddie_lit(tab)
  expect is_standing_back(tab)

  tab.press("z")
  wait(250ms)
  expect position(tab) == "The crane, on floor 0 of 3" and not is_mr_oddie_lit(tab)
  come_back(tab)
  expect tally(tab) == "0 of 3 home" and whereabouts(tab)[0] == "aloft"
  tab.press("z")
  come_back(tab)
  expect whereabouts(tab)[0] == "waiting" and remark(tab).starts_with("A juvenile")
}

test "each plate keeps its climb until it's started over, even if the browser won't save" {
  set_time_limit(180s)
  tab = open_game()
  tab.store(:local, "journal", `{"sightings": [{"chapter": "cottage", "favors": 1}]}`)
  tab.set_storage_full(each(false, true))
  deliver_the_bathtub(tab)
  lift_the_piano(tab)
  expect listed(tab)
    == ["climbed with 1 favor 1 of 3 home", "not yet climbed 0 of 4 home", "not yet climbed"]

  tab.click("Start over")
  expect listed(tab) == ["climbed with 1 favor 1 of 3 home", "not yet climbed", "not yet climbed"]
  choose_plate(tab, :cottage)
  expect whereabouts(tab) == ["home", "waiting", "goes last"]
  tab.press("z")
  choose_plate(tab, :terrace)
  expect whereabouts(tab)[0] == "waiting"
  choose_plate(tab, :cottage)
  expect whereabouts(tab)[0] == "aloft"
}

test "choosing the plate that's open doesn't take it back to its sketch" {
  set_time_limit(120s)
  tab = open_game()
  lift_the_bathtub(tab)
  slide_to(tab, 3)
  wait_for(tab, "draws itself up")
  choose_plate(tab, :cottage)
  expect position(tab) == "The crane, on floor 1 of 3" and tab.value("Slide the hook") == "3"
}

test "finishing clears that plate's sketches, and no other's" {
  set_time_limit(180s)
  tab = open_game()
  lift_the_piano(tab)
  choose_plate(tab, :cottage)
  deliver_the_bathtub(tab)
  is_full = each(false, true)
  tab.set_storage_full(is_full)
  deliver_the_armchair(tab)
  deliver_the_crib(tab)
  if not is_full { come_back(tab) }
  expect listed(tab) == ["climbed unaided", "not yet climbed 0 of 4 home", "not yet climbed"]
  choose_plate(tab, :cottage)
  expect whereabouts(tab) == ["waiting", "waiting", "goes last"]
  choose_plate(tab, :terrace)
  expect whereabouts(tab)[0] == "aloft"
}

// This is Plate V, with the bookcase just home. It's typed by hand to pin the saved form, which
// players' browsers already hold. The climbs that climbs.tests builds would follow a change to
// that.
const bookcase_home = """
  \{"sketches": [
    \{"stance": \{"floor": 0, "pace": 0, "notch": 4}, "favors": 0,
      "is_home": [false, false, false, false, false]},
    \{"stance": \{"floor": 0, "pace": 6, "notch": 14}, "favors": 0, "cause": \{"lifted": 0},
      "is_home": [false, false, false, false, false], "carried": 0},
    \{"stance": \{"floor": 1, "pace": 31, "notch": 4}, "favors": 0, "cause": \{"delivered": 0},
      "is_home": [true, false, false, false, false]}
  ]}
  """

test "a climb in the form that's already been saved still reopens, with all of its sketches" {
  set_time_limit(120s)
  tab = open_game()
  tab.store(:local, "sketchbook/warehouse", bookcase_home)
  choose_plate(tab, :warehouse)
  expect position(tab) == "The crane, on floor 1 of 6" and tally(tab) == "1 of 5 home"
  expect remark(tab).starts_with("Ms. Quill shelves") and tab.value("Slide the hook") == "4"
  tab.press("z")
  expect whereabouts(tab)[0] == "aloft" and tab.value("Slide the hook") == "14"
}

// This is as the game saved it before there were sketchbooks.
const old_journal =
  `{"bookmark":"seaside","sightings":[{"chapter":"terrace","favors":2}],"is_muted":true}`

test "an old journal still loads, and a damaged climb costs nothing but itself" {
  set_time_limit(180s)
  tab = open_game()
  tab.store(:local, "journal", old_journal)
  come_back(tab)
  expect heading(tab) == "Plate III · Marine Parade"
  expect tab.attribute("Sound", "aria-pressed") == "false"

  choose_plate(tab, :cottage)
  deliver_the_bathtub(tab)
  lift_the_piano(tab)
  whole = tab.stored(:local, "sketchbook/terrace") else panic("the climb wasn't saved")
  for text in [
    whole.replace(`"floor":0,"pace":0,"notch":10`, `"floor":9,"pace":0,"notch":10`),
    whole.replace(`0,"is_home":[false,false,false,false]`, `0,"is_home":[false,false,false,true]`),
    whole.replace(`"notch":10`, `"notch":15`),
    whole.replace("]}", ""),
  ] {
    expect text != whole
    tab.store(:local, "sketchbook/terrace", text)
    come_back(tab)
    expect tally(tab) == "0 of 4 home" and whereabouts(tab)[0] == "waiting"
  }

  expect listed(tab) == ["not yet climbed 1 of 3 home", "climbed with 2 favors", "not yet climbed"]
  choose_plate(tab, :cottage)
  expect tally(tab) == "1 of 3 home"
}

test "two tabs keep each other's climbs" {
  set_time_limit(120s)
  (first, second) = (open_game(), open_game())
  lift_the_bathtub(first)

  // This tab is still at the plate's beginning, and has nothing to tear out.
  second.press("z")
  lift_the_piano(second)
  choose_plate(first, :terrace)
  choose_plate(second, :cottage)
  expect whereabouts(first)[0] == "aloft" and whereabouts(second)[0] == "aloft"
}
