// The buttons that are about the book, and not the hook.
import ./contents { Contents }
import ./session

pub view Toolbar() {
  var shows_contents = false

  // A focused button keeps Space for itself, so each of these hands the focus back to the plate.
  <div class="toolbar" on.keydown.space={event.stop_propagation()}>
    <button
      aria-pressed={session.is_standing_back}
      on.click={
        session.toggle_standing_back()
        Window.focus("stage")
      }
    >
      "Stand back"
    </button>
    <button
      on.click={
        session.turn_to(session.chapter)
        Window.focus("stage")
      }
    >
      "Start over"
    </button>
    <button
      on.click={
        session.stand_back()
        @shows_contents = true
      }
    >
      "Plates"
    </button>
  </div>
  if @shows_contents {
    <Contents
      on.close={
        @shows_contents = false
        Window.focus("stage")
      }
    />
  }
}
