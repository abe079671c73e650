// Saved climbs, for tests that begin part of the way up.
import json
import test_tabs { BrowserTab, open_blank_tab, wait }
import ./rules/balance { Notch }
import ./rules/book { Chapter }
import ./rules/game { Game, put }

// Each is the floor, the pace and the notch at which the hook was lowered.
pub type Catches = List<(Int, Int, Notch)>

// On Plate I, the armchair has gone in from the left end of floor 2. Left to go on, the crane
// slips.
pub const armchair_home: Catches = [(0, 0, 5), (1, 10, 5), (1, 10, 10), (2, 16, 9)]

pub fn save(tab: BrowserTab, chapter: Chapter, catches: Catches) {
  var game = Game(chapter.plate())
  for (floor, pace, notch) in catches {
    put(edit game, floor, pace, notch)
    game.lower()
  }

  expect game.sketches.size == catches.size + 1
  tab.store(:local, "sketchbook/{chapter.name}", "\{\"sketches\": {json.encode(game.sketches)}}")
}

// Opens the page at its frontispiece, with that climb behind it.
pub fn reopen(chapter: Chapter, catches: Catches, window: (Int, Int) = (1280, 800)) -> BrowserTab {
  tab = open_blank_tab()
  tab.resize(window.0, window.1)
  tab.store(:local, "journal", "\{\"bookmark\": \"{chapter.name}\"}")
  save(tab, chapter, catches)
  tab.visit("/")
  tab.set_frame_rate(4)
  tab
}

// On Plate II, the piano has gone in at notch 3.
pub fn piano_home(window: (Int, Int) = (1280, 800)) -> BrowserTab {
  reopen(:terrace, [(0, 0, 10), (1, 28, 3)], window: window)
}
