// The buttons that are about the book, and not the hook.
import ./contents { Contents }
import ./session

pub view Toolbar() {
  var shows_contents = false

  fn open_contents() {
    session.stand_back()
    @shows_contents = true
  }

  fn close_contents() {
    @shows_contents = false
    Window.focus("stage")
  }

  // These keep Space for themselves while they have the focus, so only Tab may give them that.
  <div
    class="toolbar"
    on.mousedown={event.prevent_default()}
    on.keydown.space={event.stop_propagation()}
  >
    <Tool is_on={session.shows_way} on.use={session.toggle_way()}>"Show the way"</Tool>
    <Tool is_on={session.is_standing_back} on.use={session.toggle_standing_back()}>
      "Stand back"
    </Tool>
    <Tool is_on={not session.journal.is_muted} on.use={session.toggle_sound()}>"Sound"</Tool>
    <Tool on.use={session.start_over()}>"Start over"</Tool>
    <button on.click={open_contents()}>"Plates"</button>
  </div>
  if @shows_contents { <Contents on.close={close_contents()}/> }
}

// Once it's been used, this hands the focus back to the plate.
view Tool(is_on: Bool? = none, children: view(), on.use) {
  <button
    type="button"
    aria-pressed={is_on}
    on.click={
      on.use()
      Window.focus("stage")
    }
  >
    children()
  </button>
}
