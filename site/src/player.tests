// Plays the page as a person would, by what it says.
import test_tabs { BrowserTab, becomes_true, css, open_tab, wait }
import ./rules/book { Chapter }

pub const dabbles = "It dabbles, and finds nothing."
pub const dent = "The armchair still has the dent of Mr. Adeyemi in it. She gives it the window."

pub fn open_game() -> BrowserTab {
  tab = open_tab("/")
  tab.set_frame_rate(8)
  tab.click("Begin observing")
  wait(300ms)
  tab
}

pub fn heading(tab: BrowserTab) -> Text { tab.texts(css(".plate > h2"))[0] }
pub fn position(tab: BrowserTab) -> Text { tab.name_of(css(".scene")) }
pub fn reading(tab: BrowserTab) -> Text { tab.texts(css(".reading"))[0] }
pub fn remark(tab: BrowserTab) -> Text { tab.texts(css(".remark"))[0] }
pub fn advice(tab: BrowserTab) -> Text { tab.texts(css(".advice"))[0] }
pub fn whereabouts(tab: BrowserTab) -> List<Text> { tab.texts(css(".whereabouts")) }
pub fn tally(tab: BrowserTab) -> Text { tab.texts(css(".tally"))[0] }
pub fn slide_to(tab: BrowserTab, notch: Int) { tab.type("Slide the hook", "{notch}") }

pub fn is_standing_back(tab: BrowserTab) -> Bool {
  tab.attribute("Stand back", "aria-pressed") == "true"
}

// Pauses a game that's going, and lets the picture draw back until the whole plate shows.
pub fn stand_back(tab: BrowserTab) {
  tab.press("p")
  wait(2500ms)
}

// A plate's button, in the list of plates.
pub fn listing_of(chapter: Chapter) -> Text {
  css(".contents button", showing: chapter.plate().title)
}

pub fn choose_plate(tab: BrowserTab, chapter: Chapter) {
  tab.click("Plates")
  tab.click(listing_of(chapter))
}

// This is 0 if the bob is on its mark, -1 if it's to the left and 1 if it's to the right.
pub fn bob_side(tab: BrowserTab) -> F64 {
  (bob, mark) = (tab.bounding_box(css(".bob path")), tab.bounding_box(css(".scale")))
  offset = bob.x + bob.width / 2.0 - mark.x - mark.width / 2.0
  offset.round().clamp(-1.0, 1.0)
}

pub fn wait_for(tab: BrowserTab, words: Str) {
  expect becomes_true(20s, () => tab.has_text(css(".legend"), words))
}

// Carries on until the page says to lower the hook, and then waits for what should come of that.
pub fn lower_when_told(tab: BrowserTab, outcome: Str) {
  wait_for(tab, "Lower the hook now")
  tab.press("space")
  wait_for(tab, outcome)
}

pub fn lift_the_bathtub(tab: BrowserTab) {
  tab.press("right")
  lower_when_told(tab, "It takes up the bathtub for Mr. Oddie")
}

// Lets a new load come up, and ends the wait without moving the hook.
pub fn go_on(tab: BrowserTab) {
  wait(625ms)
  tab.press("space")
}

// Returns just as the crane starts upward from the street, with its mast in the first bay.
pub fn start_to_rise(tab: BrowserTab) {
  lift_the_bathtub(tab)
  slide_to(tab, 3)
  wait_for(tab, "Bring the hook above Mr. Oddie, to the right.")
}

pub fn deliver_the_bathtub(tab: BrowserTab) {
  start_to_rise(tab)
  slide_to(tab, 5)
  lower_when_told(tab, "Mr. Oddie has got in with his hat on.")
}

pub fn deliver_the_armchair(tab: BrowserTab) {
  slide_to(tab, 13)
  lower_when_told(tab, "It takes up the armchair")
  slide_to(tab, 8)
  wait(3s)
  slide_to(tab, 6)
  wait_for(tab, "draws itself up")
  slide_to(tab, 7)
  lower_when_told(tab, "She gives it the window.")
}

pub fn deliver_the_crib(tab: BrowserTab) {
  slide_to(tab, 12)
  wait(1s)
  lower_when_told(tab, "It takes up the crib")
  take_the_crib_up(tab)
}

pub fn take_the_crib_up(tab: BrowserTab) {
  slide_to(tab, 10)
  wait_for(tab, "Bring the hook above the Linnets, to the left.")
  slide_to(tab, 8)
  lower_when_told(tab, "The crane lets go very slowly.")
}

// The armchair has just gone in at notch 10, from the left end of floor 2.
pub fn lingering_at_the_brink() -> BrowserTab {
  tab = open_game()
  deliver_the_bathtub(tab)
  slide_to(tab, 13)
  lower_when_told(tab, "It takes up the armchair")

  // It edges along until there's first something to grip.
  for _ in 0..80 {
    if reading(tab) == "Level" { break }
    for notch in [7, 6] {
      slide_to(tab, notch)
      wait(250ms)
    }
  }

  wait_for(tab, "draws itself up")
  slide_to(tab, 10)
  tab.press("space")
  wait_for(tab, dent)
  expect tab.value("Slide the hook") == "10"
  tab
}
