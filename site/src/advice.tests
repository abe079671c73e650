// The advice and the captions, as the page shows them in a tight spot.
import test_tabs { wait }
import ./climbs { reopen }
import ./player {
  advice, go_on, lift_the_bathtub, open_game, position, remark, slide_to, tally, wait_for,
  whereabouts,
}

with test_tabs

test "a stove that's walked up to an awning is warned off it, and then slips to the street" {
  set_time_limit(120s)
  tab = reopen(:seaside, [(0, 0, 10), (1, 26, 9)])
  slide_to(tab, 14)
  tab.press("space")
  wait_for(tab, "It takes up the stove")
  wait(1s)
  slide_to(tab, 2)
  wait_for(tab, "That awning won't bear this load!")
  expect position(tab) == "The crane, on floor 1 of 4"
  wait(1s)
  expect remark(tab) == "The awning declines the weight, and the crane takes the hint."
  expect position(tab) == "The crane, on floor 0 of 4" and whereabouts(tab)[1] == "aloft"
}

test "the armchair stays under its sheet, and the crane is sent down for the lemon tree" {
  set_time_limit(120s)
  tab = reopen(:townhouse, [(0, 10, 5), (2, 30, 5), (2, 35, 5), (4, 23, 1)])
  slide_to(tab, 9)
  tab.press("s")
  wait(1s)
  expect remark(tab) == "That one stays under its dust sheet until the others are home."
  expect whereabouts(tab) == ["waiting", "home", "home", "goes last"]
  expect advice(tab) == "The lemon tree waits 4 floors down. To descend, walk off an edge."
}

test "a bathtub that rides to the roof finishes nothing, and is sent back down" {
  set_time_limit(120s)
  tab = open_game()
  lift_the_bathtub(tab)
  go_on(tab)

  // This brings it to the fourth bay.
  wait(4s)
  slide_to(tab, 3)
  wait(8s)
  expect position(tab) == "The crane, on floor 3 of 3" and tally(tab) == "0 of 3 home"
  expect advice(tab) == "Take it 2 floors down. To descend, walk off an edge."
  tab.click("Lower the hook")
  wait(1s)
  expect remark(tab) == "It will let go only from above the right window."
}
