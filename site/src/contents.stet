// The list of plates, any of which can be opened.
import widgets/dialog
import ./rules/book { Chapter }
import ./session

pub view Contents(on.close) {
  fn choose(chapter: Chapter) {
    session.turn_to(chapter)
    on.close()
  }

  <dialog.Dialog aria-label="List of plates" on.close={on.close()}>
    <h2>"List of plates"</h2>
    <ol class="contents">
      for chapter in Chapter.all {
        title = chapter.plate().title
        <li>
          <button class="plain" autofocus={chapter == session.chapter} on.click={choose(chapter)}>
            <div class="numeral">{chapter.numeral}</div>
            <div>{title}</div>
            <div class="record">{record(session.journal.fewest_favors(chapter))}</div>
          </button>
        </li>
      }
    </ol>
    <footer><button on.click={on.close()}>"Close"</button></footer>
  </dialog.Dialog>
}

fn record(fewest_favors: Size?) -> Text {
  favors = fewest_favors else return "not yet climbed"
  if favors == 0 { "climbed unaided" } else { "climbed with {favors.with_noun("favor", "favors")}" }
}
