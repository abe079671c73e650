// The game that's being played, and all the ways that the page can change it.
import storage
import ./captions
import ./journal { Journal }
import ./rules/balance { End, Notch }
import ./rules/book { Chapter }
import ./rules/game { Game }
import ./rules/keys { KeyPair }
import ./rules/play { Happening, Play }
import ./shelf
import ./sound

live saved = storage.slot("journal", Journal {})
pub live journal = @saved.value

pub var chapter = Chapter.cottage
pub var play = Play(Chapter.cottage.plate())
pub var remark: Text = captions.opening

// Counts the times that a plate has been opened, so that the views know to start afresh.
pub var attempt = 0

// Counts the times that a climb has been turned back, so that they know to drop what was under way.
pub var turns_back = 0

// While the player stands back, time stops and the whole plate shows. Touching the hook ends that.
pub var is_standing_back = true

pub var shows_frontispiece = true
pub var shows_way = false

pub live game = @play.game
pub live route = @game.route()
pub live is_over = @game.is_finished() and @play.activity == :free

task open_at_bookmark { open(@journal.bookmark) }

fn open(opened: Chapter) {
  @chapter = opened
  @play = Play.of(shelf.reopen(opened))
  @remark = captions.sketched_remark(@game)
  @attempt += 1
  @is_standing_back = true
}

pub fn climb_on(wanted: Chapter) -> Game {
  if wanted == @chapter { @game } else { shelf.reopen(wanted) }
}

// Turning to the plate that's being climbed leaves the climb as it is.
pub fn turn_to(opened: Chapter) {
  if opened != @chapter or @game.is_finished() { open(opened) }
  show_and_bookmark(opened)
}

pub fn start_over() {
  shelf.keep(@chapter, Game(@chapter.plate()))
  open(@chapter)
  show_and_bookmark(@chapter)
}

fn show_and_bookmark(opened: Chapter) {
  turn_frontispiece()
  @saved.change(it => it.bookmark = opened)
}

pub fn turn_back() {
  if @game.is_finished() { return }
  turn_frontispiece()
  sketch_count = @game.sketches.size
  @play.turn_back()
  if @game.sketches.size < sketch_count { shelf.keep(@chapter, @game) }
  @remark = captions.sketched_remark(@game)
  @turns_back += 1
  stand_back()
}

pub fn stand_back() {
  @is_standing_back = not @game.is_finished()

  // A key that's let go in a dialog or in another window is never reported.
  @play.release_all()
}

pub fn toggle_standing_back() {
  if @is_standing_back { resume() } else { stand_back() }
}

pub fn toggle_sound() { @saved.change(it => it.is_muted = not it.is_muted) }
pub fn toggle_way() { @shows_way = not @shows_way }

pub fn turn_frontispiece() { @shows_frontispiece = false }

fn resume() {
  turn_frontispiece()
  @is_standing_back = false
}

pub fn aim_at(notch: Notch) {
  resume()
  @play.aim_at(notch)
}

pub fn hold(toward: End, pair: KeyPair) {
  resume()
  @play.hold(toward, pair: pair)
}

pub fn release(toward: End, pair: KeyPair) { @play.release(toward, pair: pair) }

pub fn lower() {
  resume()
  @play.ask_to_lower()
}

pub fn advance(seconds: F64) {
  if @is_standing_back { return }
  happenings = @play.advance(seconds)
  for happening in happenings { note(happening) }
}

fn note(happening: Happening) {
  if captions.remark(happening, @game) is some(words) { @remark = words }
  if not @journal.is_muted { sound.announce(happening, @game) }
  if happening is :caught(outcome) and outcome != :nothing { shelf.keep(@chapter, @game) }
  if happening is :caught(:delivered(_)) and @game.is_finished() { record_finish(@chapter, @game) }
}

fn record_finish(finished: Chapter, climb: Game) {
  proved require climb.is_finished()

  favors = climb.favors
  @saved.change(it => {
    it.record(finished, favors)
    it.move_bookmark_past(finished)
  })
}

// The crane never stands still by itself, so it mustn't wander off while the player is elsewhere.
task stand_back_when_away {
  loop {
    await Window.wait_for(["blur"])
    stand_back()
  }
}
