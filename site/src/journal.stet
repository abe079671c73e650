// What's remembered from one visit to the next.
import json { Json }
import ./rules/book { Chapter }

// `favors` is the fewest that the plate has been finished with.
pub data Sighting { chapter: Chapter, favors: Size }
Sighting is Json

pub data Journal {
  bookmark: Chapter = :cottage,
  sightings: List<Sighting> = [],
  is_muted: Bool = false,
}

Journal is Json

pub fn Journal.fewest_favors(self, chapter: Chapter) -> Size? {
  claim match result {
    some(favors) => @sightings.has(Sighting { chapter, favors })
    none => every sighting in @sightings { sighting.chapter != chapter }
  }

  @sightings.first_where(it => it.chapter == chapter)?.favors
}

pub fn Journal.record(edit self, chapter: Chapter, favors: Size) {
  // A plate keeps its fewest favors, and no other plate's record is touched.
  claim @fewest_favors(chapter) == min(favors, old @fewest_favors(chapter) else favors)
  claim every other: Chapter {
    other == chapter or @fewest_favors(other) == (old self).fewest_favors(other)
  }

  claim @bookmark == old @bookmark

  fewest = min(favors, @fewest_favors(chapter) else favors)
  @sightings.retain(it => it.chapter != chapter)
  @sightings.push(Sighting { chapter, favors: fewest })
}

// The last plate has none after it, and keeps the bookmark.
pub fn Journal.move_bookmark_past(edit self, chapter: Chapter) {
  @bookmark = chapter.next() else chapter
}

test "a worse finish doesn't replace a better one" {
  var journal = Journal {}
  for favors in [3, 1, 2] { journal.record(:terrace, favors) }
  expect journal.fewest_favors(:terrace) == 1 and journal.fewest_favors(:cottage) is none
}
