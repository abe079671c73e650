import test_tabs { css, open_tab, wait }
import ./climbs { reopen }
import ./player {
  advice, bob_side, choose_plate, deliver_the_bathtub, go_on, lift_the_bathtub, open_game, position,
  reading, remark, slide_to, tally, wait_for, whereabouts,
}
import ./rules/book { Chapter }

with test_tabs

test "the example in README.md runs as shown, for a player who reads between keys" {
  set_time_limit(120s)
  tab = open_tab("/")
  tab.set_frame_rate(8)
  for (keys, words) in [
    ("enter", "Slide the hook over the bathtub. Near the tip, it walks the crane to the right."),
    ("right", "Lower the hook now, to lift the bathtub."),
    ("space", "It takes up the bathtub for Mr. Oddie, and is fond of it at once."),
    ("left left", "It goes still, sighs, and draws itself up."),
  ] {
    for key in keys.words() {
      tab.press(key)
      wait(500ms)
    }

    wait(5s)
    expect tab.has_text(css(".legend"), words)
    if keys == "space" { expect reading(tab) == "2 notches too far out" }
  }

  tab.press("right")
  wait_for(tab, "Lower the hook now, to give it to Mr. Oddie.")
  wait(1s)
  tab.press("space")
  wait_for(tab, "Mr. Oddie has got in with his hat on. He says the water can follow.")
  expect tally(tab) == "1 of 3 home"
}

test "the list follows a thing from the street to its window" {
  tab = open_game()
  expect tab.texts(css(".errands li")) == [
    "The bathtub, 88 kg for Mr. Oddie waiting",
    "The armchair, 28 kg for Mrs. Adeyemi waiting",
    "The crib, 4 kg for the Linnets goes last",
  ]
  expect tally(tab) == "0 of 3 home"
  deliver_the_bathtub(tab)
  expect whereabouts(tab) == ["home", "waiting", "goes last"]
  expect tally(tab) == "1 of 3 home"
}

test "the plumb line hangs toward the heavier end, and says how far off the hook is" {
  tab = open_game()
  lift_the_bathtub(tab)
  expect whereabouts(tab) == ["aloft", "waiting", "goes last"]
  for (notch, words, side) in [
    (6, "3 notches too far out", 1.0),
    (2, "1 notch too close in", -1.0),
    (3, "Level", 0.0),
  ] {
    slide_to(tab, notch)
    wait(600ms)
    expect reading(tab) == words and bob_side(tab) == side
  }
}

test "a load that's lowered in the wrong place stays on the hook" {
  tab = open_game()
  lift_the_bathtub(tab)
  go_on(tab)
  tab.click("Lower the hook")
  wait(1s)
  expect remark(tab) == "It will let go only from above the right window."
  expect whereabouts(tab)[0] == "aloft"
}

test "a crane that slips with a bare hook is helped by the neighbors" {
  set_time_limit(120s)
  tab = open_game()
  deliver_the_bathtub(tab)
  slide_to(tab, 14)
  wait_for(tab, "It runs out of ledge.")
  wait_for(tab, "Nothing is within reach.")
  tab.press("down")
  wait_for(tab, "The neighbors float the armchair over")
  wait_for(tab, "Take it 2 floors up.")
  expect whereabouts(tab) == ["home", "aloft", "goes last"]
}

test "the advice at scaffolding says whether the load can pass" {
  set_time_limit(120s)
  (chapter, words) = each(
    (Chapter.seaside, "This load is too light to pass, so find a way round by another floor."),
    (Chapter.terrace, "On the arm's yellow half, this load will pass the scaffolding."),
  )
  tab = open_game()
  choose_plate(tab, chapter)
  slide_to(tab, 14)
  tab.press("space")
  wait_for(tab, "It takes up the")
  slide_to(tab, 14)
  wait_for(tab, "The bent arm snags on the scaffolding.")
  expect advice(tab) == "Slide the hook in! {words}"
}

test "a telescope that has risen too far is tugged down to its owner, as the advice says" {
  set_time_limit(180s)
  tab = reopen(:observatory, [
    (0, 20, 5), (1, 2, 5), (0, 6, 5), (3, 26, 5), (3, 31, 5), (4, 0, 2), (4, 0, 8),
  ])
  slide_to(tab, 9)
  wait(3s)
  slide_to(tab, 8)
  tug = "There's no straight way from here. Tug at the scaffolding until it slips."
  wait_for(tab, tug)
  expect position(tab) == "The crane, on floor 7 of 8"
  slide_to(tab, 9)
  for _ in 0..80 {
    if position(tab) != "The crane, on floor 7 of 8" { break }
    expect advice(tab) == tug
    wait(250ms)
  }

  expect remark(tab).starts_with("It tugs at the scaffolding once too often")
  expect position(tab) == "The crane, on floor 6 of 8"
  expect advice(tab) == "Lower the hook now, to give it to Professor Ito."
}

test "a held key slides the hook until it's let go, and the browser keeps its own shortcuts" {
  tab = open_game()
  tab.key_down("right")
  wait(1500ms)
  tab.key_up("right")
  tab.press("a")
  tab.press("ctrl+left")
  wait(1s)
  expect tab.value("Slide the hook") == "13"
}

test "no tap of another key stops one that's held" {
  set_time_limit(120s)
  tab = open_game()
  keys = [("right", "14"), ("d", "14"), ("left", "1"), ("a", "1")]
  for (held, notch) in keys {
    for (tapped, _) in keys {
      if tapped == held { continue }
      tab.key_down(held)
      wait(100ms)
      tab.press(tapped)
      wait(1250ms)
      tab.key_up(held)
      expect (held, tapped, tab.value("Slide the hook")) == (held, tapped, notch)
      slide_to(tab, 7)
    }
  }
}

test "the plate and its controls fit a phone, either way up" {
  tab = open_game()
  (width, height) = each((360, 640), (700, 360))
  tab.resize(width, height)
  wait(300ms)
  for label in ["Lower the hook", "Turn back"] {
    button = tab.bounding_box(label)
    expect not tab.overflows_horizontally(css("html")) and button.y + button.height <= F64(height)
  }
}

test "the frontispiece is turned by its button's keys, or by touching the hook" {
  tab = open_tab("/")
  expect tab.is_visible("Begin observing")
  tab.press(each("enter", "space", "right"))
  expect not tab.is_visible("Begin observing")
}

test "clicking about at random breaks nothing" {
  set_time_limit(180s)
  open_game().run_random_steps(30)
}
