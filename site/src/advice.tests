// The advice and the captions, as the page shows them in a tight spot.
import test_tabs { wait }
import ./climbs { reopen }
import ./player {
  advice, choose_plate, go_on, lift_the_bathtub, open_game, position, remark, slide_to, tally,
  wait_for, whereabouts,
}
import ./rules/book { Chapter }

with test_tabs

test "a stove that's walked up to an awning is warned off it, and then slips to the street" {
  set_time_limit(120s)
  tab = reopen(:seaside, [(0, 0, 10), (1, 26, 9)])
  slide_to(tab, 14)
  tab.press("space")
  wait_for(tab, "It takes up the stove")
  wait(1s)
  slide_to(tab, 2)
  wait_for(tab, "That awning won't bear this load!")
  expect position(tab) == "The crane, on floor 1 of 4"
  wait(1s)
  expect remark(tab) == "The awning declines the weight, and the crane takes the hint."
  expect position(tab) == "The crane, on floor 0 of 4" and whereabouts(tab)[1] == "aloft"
}

test "the armchair stays under its sheet, and the crane is sent down for the lemon tree" {
  set_time_limit(120s)
  tab = reopen(:townhouse, [(0, 10, 5), (2, 30, 5), (2, 35, 5), (4, 23, 1)])
  slide_to(tab, 9)
  tab.press("s")
  wait(1s)
  expect remark(tab) == "That one stays under its dust sheet until the others are home."
  expect whereabouts(tab) == ["waiting", "home", "home", "goes last"]
  expect advice(tab) == "The lemon tree waits 4 floors down. To descend, walk off an edge."
}

test "a bathtub that rides to the roof finishes nothing, and is sent back down" {
  set_time_limit(120s)
  tab = open_game()
  lift_the_bathtub(tab)
  go_on(tab)

  // This brings it to the fourth bay.
  wait(4s)
  slide_to(tab, 3)
  wait(8s)
  expect position(tab) == "The crane, on floor 3 of 3" and tally(tab) == "0 of 3 home"
  expect advice(tab) == "Take it 2 floors down. To descend, walk off an edge."
  tab.click("Lower the hook")
  wait(1s)
  expect remark(tab) == "It will let go only from above the right window."
}

test "the advice at scaffolding says whether the load can pass" {
  set_time_limit(120s)
  (chapter, words) = each(
    (Chapter.seaside, "This load is too light to pass, so find a way round by another floor."),
    (Chapter.terrace, "On the arm's yellow half, this load will pass the scaffolding."),
  )
  tab = open_game()
  choose_plate(tab, chapter)
  slide_to(tab, 14)
  tab.press("space")
  wait_for(tab, "It takes up the")
  slide_to(tab, 14)
  wait_for(tab, "The bent arm snags on the scaffolding.")
  expect advice(tab) == "Slide the hook in! {words}"
}

test "on the tallest plate, a load that hangs far out snags on the scaffolding" {
  set_time_limit(120s)
  tab = open_game()
  choose_plate(tab, :observatory)
  slide_to(tab, 13)
  tab.press("space")
  wait_for(tab, "It takes up the gramophone")
  slide_to(tab, 14)
  wait_for(tab, "The bent arm snags on the scaffolding.")
}

test "a telescope that has risen too far is tugged down to its owner, as the advice says" {
  set_time_limit(180s)
  tab = reopen(:observatory, [
    (0, 20, 5), (1, 2, 5), (0, 6, 5), (3, 26, 5), (3, 31, 5), (4, 0, 2), (4, 0, 8),
  ])
  slide_to(tab, 9)
  wait(3s)
  slide_to(tab, 8)
  tug = "There's no straight way from here. Tug at the scaffolding until it slips."
  wait_for(tab, tug)
  expect position(tab) == "The crane, on floor 7 of 8"
  slide_to(tab, 9)
  for _ in 0..80 {
    if position(tab) != "The crane, on floor 7 of 8" { break }
    expect advice(tab) == tug
    wait(250ms)
  }

  expect remark(tab).starts_with("It tugs at the scaffolding once too often")
  expect position(tab) == "The crane, on floor 6 of 8"
  expect advice(tab) == "Lower the hook now, to give it to Professor Ito."
}
