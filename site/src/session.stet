// The game that's being played, and all the ways that the page can change it.
import ./captions
import ./rules/balance { End, Notch }
import ./rules/book { Chapter }
import ./rules/play { Play }

pub var chapter = Chapter.cottage
pub var play = Play(Chapter.cottage.plate())

// Until the hook is first touched, the page shows the whole plate.
pub var has_begun = false

pub var remark: Text = captions.opening

pub live game = @play.game
pub live route = @game.route()

pub fn aim_at(notch: Notch) {
  @has_begun = true
  @play.aim_at(notch)
}

pub fn hold(toward: End) {
  @has_begun = true
  @play.hold(toward)
}

pub fn release(toward: End) { @play.release(toward) }

pub fn lower() {
  @has_begun = true
  @play.ask_to_lower()
}

pub fn advance(seconds: F64) {
  happenings = @play.advance(seconds)
  for happening in happenings {
    if captions.remark(happening, @game) is some(words) { @remark = words }
  }
}

// A key that's let go in another window is never reported.
task release_keys {
  loop {
    await Window.wait_for(["blur"])
    for end in End.all { release(end) }
  }
}
