import test_tabs { css, open_tab, wait }
import ./player {
  deliver_the_bathtub, go_on, lift_the_bathtub, open_game, reading, remark, slide_to, tally,
  wait_for, whereabouts,
}

with test_tabs

test "the example in README.md runs as shown, for a player who reads between keys" {
  set_time_limit(120s)
  tab = open_tab("/")
  tab.set_frame_rate(8)
  for (keys, words) in [
    ("enter", "Slide the hook over the bathtub. Near the tip, it walks the crane to the right."),
    ("right", "Lower the hook now, to lift the bathtub."),
    ("space", "It takes up the bathtub for Mr. Oddie, and is fond of it at once."),
    ("left left", "It goes still, sighs, and draws itself up."),
  ] {
    for key in keys.words() {
      tab.press(key)
      wait(500ms)
    }

    wait(5s)
    expect tab.has_text(css(".legend"), words)
    if keys == "space" { expect reading(tab) == "2 notches too far out" }
  }

  tab.press("right")
  wait_for(tab, "Lower the hook now, to give it to Mr. Oddie.")
  wait(1s)
  tab.press("space")
  wait_for(tab, "Mr. Oddie has got in with his hat on. He says the water can follow.")
  expect tally(tab) == "1 of 3 home"
}

test "the list follows a thing from the street to its window" {
  tab = open_game()
  expect tab.texts(css(".errands li")) == [
    "The bathtub, 88 kg for Mr. Oddie waiting",
    "The armchair, 28 kg for Mrs. Adeyemi waiting",
    "The crib, 4 kg for the Linnets goes last",
  ]
  expect tally(tab) == "0 of 3 home"
  deliver_the_bathtub(tab)
  expect whereabouts(tab) == ["home", "waiting", "goes last"]
  expect tally(tab) == "1 of 3 home"
}

test "a load that's lowered in the wrong place stays on the hook" {
  tab = open_game()
  lift_the_bathtub(tab)
  go_on(tab)
  tab.click("Lower the hook")
  wait(1s)
  expect remark(tab) == "It will let go only from above the right window."
  expect whereabouts(tab)[0] == "aloft"
}

test "a crane that slips with a bare hook is helped by the neighbors" {
  set_time_limit(120s)
  tab = open_game()
  deliver_the_bathtub(tab)
  slide_to(tab, 14)
  wait_for(tab, "It runs out of ledge.")
  wait_for(tab, "Nothing is within reach.")
  tab.press("down")
  wait_for(tab, "The neighbors float the armchair over")
  wait_for(tab, "Take it 2 floors up.")
  expect whereabouts(tab) == ["home", "aloft", "goes last"]
}

test "the plate and its controls fit a phone, either way up" {
  tab = open_game()
  (width, height) = each((360, 640), (700, 360))
  tab.resize(width, height)
  wait(300ms)
  for label in ["Lower the hook", "Turn back"] {
    button = tab.bounding_box(label)
    expect not tab.overflows_horizontally(css("html")) and button.y + button.height <= F64(height)
  }
}

test "clicking about at random breaks nothing" {
  set_time_limit(180s)
  open_game().run_random_steps(30)
}
