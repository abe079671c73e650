// The list of plates, any of which can be opened.
import widgets/dialog
import ./captions
import ./rules/book { Chapter }
import ./session

pub view Contents(on.close) {
  var climbs = Chapter.all.map(chapter => session.climb_on(chapter))

  fn choose(chapter: Chapter) {
    session.turn_to(chapter)
    on.close()
  }

  <dialog.Dialog aria-label="List of plates" on.close={on.close()}>
    <h2>"List of plates"</h2>
    <ol class="contents">
      for chapter in Chapter.all {
        climb = @climbs[Int(chapter)]
        <li>
          <button class="plain" autofocus={chapter == session.chapter} on.click={choose(chapter)}>
            <div class="numeral">{chapter.numeral}</div>
            <div>{climb.plate.title}</div>
            <div class="standing">
              <div class="record">{record(session.journal.fewest_favors(chapter))}</div>
              if climb.is_under_way() { <div class="count">{captions.tally(climb)}</div> }
            </div>
          </button>
        </li>
      }
    </ol>
    <footer><button on.click={on.close()}>"Close"</button></footer>
  </dialog.Dialog>
}

fn record(fewest_favors: Size?) -> Text {
  favors = fewest_favors else return "not yet climbed"
  if favors == 0 { "climbed unaided" } else { "climbed with {favors.with_noun("favor", "favors")}" }
}
