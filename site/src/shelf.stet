// Where each plate's sketchbook is kept. Each has a key of its own, so that damage to one costs
// nothing else, and tabs on different plates don't write over each other.
import json { Json }
import ./rules/book { Chapter }
import ./rules/game { Game, Sketch }

data Sketchbook { sketches: List<Sketch> }
Sketchbook is Json { is_saved = true }

// What the browser refused to save, or none where it refused to clear.
var unsaved = Map<Chapter, Text?>()

fn key_for(chapter: Chapter) -> Text { "sketchbook/{chapter.name}" }

// The plate at its latest sketch, or at its beginning if it has none that can be trusted.
pub fn reopen(chapter: Chapter) -> Game {
  Game.reopen(chapter.plate(), sketches_of(chapter) else []) else Game(chapter.plate())
}

fn sketches_of(chapter: Chapter) -> List<Sketch>? {
  text = if @unsaved.has(chapter) {
    @unsaved[chapter]
  } else {
    Storage.get(:local, key_for(chapter))
  }

  json.try_decode<Sketchbook>(try text)?.sketches
}

// A climb that isn't under way has its sketchbook cleared.
pub fn keep(chapter: Chapter, game: Game) {
  // It writes to no other plate's key, and not to the journal's.
  claim before Storage.set(_, written, _) { written == "sketchbook/{chapter.name}" }

  text: Text? = if game.is_under_way() {
    json.encode(Sketchbook { sketches: game.sketches })
  } else {
    none
  }

  if Storage.set(:local, key_for(chapter), text) {
    _ = @unsaved.swap_remove(chapter)
  } else {
    @unsaved[chapter] = text
  }
}
