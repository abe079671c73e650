// The buttons that are about the book, and not the hook.
import ./contents { Contents }
import ./focus { Button }
import ./session

pub view Toolbar() {
  var shows_contents = false

  fn open_contents() {
    session.stand_back()
    @shows_contents = true
  }

  fn close_contents() {
    @shows_contents = false
    focus.return_to_stage()
  }

  // A press that misses between two buttons doesn't move the focus either.
  <div class="toolbar" on.mousedown={focus.leave_alone(event)}>
    <Button aria-pressed={session.shows_way} on.use={session.toggle_way()}>"Show the way"</Button>
    <Button aria-pressed={session.is_standing_back} on.use={session.toggle_standing_back()}>
      "Stand back"
    </Button>
    <Button aria-pressed={not session.journal.is_muted} on.use={session.toggle_sound()}>
      "Sound"
    </Button>
    <Button on.use={session.start_over()}>"Start over"</Button>
    <Button opens_dialog on.use={open_contents()}>"Plates"</Button>
  </div>
  if @shows_contents { <Contents on.close={close_contents()}/> }
}
