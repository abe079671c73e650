// The page of text that faces the plate.
import browser
import ./art/belongings
import ./art/brush { Brush }
import ./captions
import ./graphics
import ./rules/game { Game }
import ./rules/things { Thing }
import ./session

pub view FieldNotes() {
  game = session.game

  <section>
    <h2>"Habits"</h2>
    <p class="habit">{game.plate.habit}</p>
  </section>
  <section>
    <h2>
      "Moving in" <span class="tally">{captions.tally(game)}</span>
    </h2>
    <ul class="errands">
      for i, errand in game.plate.errands {
        <li class.home={game.is_home[i]} class.carried={game.carried == i}>
          <canvas
            key={graphics.restarts}
            width="132"
            height="108"
            aria-hidden="true"
            on.mount={paint_thumbnail(element, errand.thing)}
          ></canvas>
          <div>
            "The {errand.thing.label}, {errand.thing.kilograms} kg"
            <small>
              if game.is_home[i] { {errand.homecoming} } else { "for {errand.owner}" }
            </small>
          </div>
          <div class="whereabouts">{whereabouts(game, i)}</div>
        </li>
      }
    </ul>
  </section>
}

fn whereabouts(game: Game, errand: Int) -> Text {
  if game.is_home[errand] { return "home" }
  if game.carried == errand { return "aloft" }
  if game.is_sheeted(errand) { "goes last" } else { "waiting" }
}

fn paint_thumbnail(canvas: HTMLCanvasElement, thing: Thing) {
  pen = canvas.get_context("2d") else return
  pen.set_transform(1.5, 0, 0, 1.5, 66, 102)
  var brush = Brush(pen)
  belongings.paint(edit brush, thing)
}
