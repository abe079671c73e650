// Who gets Space, and the focus.
//
// Space lowers the hook, wherever the focus is, except on a Button that `keeps_space`. A player who
// means Lower mustn't press one of those by mistake. So the mouse doesn't give a Button the focus,
// and once it's been used, it hands the focus back to the stage.
//
// The other buttons need none of this. Lower does just what Space does, no key leaves a dialog,
// and a finished plate has no hook to lower.

pub const stage_id = "stage"

pub fn return_to_stage() { Window.focus(stage_id) }

// Keeps a mousedown from moving the focus.
pub fn leave_alone(event: PointerEvent) { event.prevent_default() }

// One with `autofocus` is meant to have Space, so the mouse may give it the focus too. One that
// `opens_dialog` leaves the focus to that, and its caller returns it when the dialog closes.
pub view Button(
  keeps_space: Bool = false,
  autofocus: Bool = false,
  opens_dialog: Bool = false,
  children: view(),
  on.use,
  ...button,
) {
  <button
    type="button"
    autofocus={autofocus}
    on.mousedown={if not autofocus { leave_alone(event) }}
    on.keydown.space={if keeps_space { event.stop_propagation() }}
    on.click={
      on.use()
      if not opens_dialog { return_to_stage() }
    }
    ...
  >
    children()
  </button>
}
