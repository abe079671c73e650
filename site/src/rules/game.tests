import ./balance { Notch }
import ./playing { step_until }
import ./samples { cottage }

fn slide_to(edit game: Game, notch: Int) {
  while game.stance.notch != notch {
    has_moved = game.slide(if notch > game.stance.notch { :arm } else { :tail })
    expect has_moved
  }
}

fn with_bathtub_home() -> Game {
  var game = Game(cottage())
  game.lower()
  slide_to(edit game, 3)
  game.step()
  game.lower()
  game
}

test "a thing is lifted, climbed with and given away" {
  game = with_bathtub_home()
  expect game.stance.floor == 1 and game.load() is none
  expect game.is_home == [true, false, false] and game.favors == 0
}

test "a load is kept anywhere but over its own window" {
  var game = Game(cottage())
  game.lower()
  game.lower()
  expect game.load() == :bathtub and game.home_count() == 0
}

test "the last thing stays under its sheet while others are waiting" {
  var game = Game(cottage())
  slide_to(edit game, 7)
  expect game.is_sheeted(2) and not game.is_sheeted(1)
  expect game.next_catch() == :nothing
}

test "the neighbors help only a crane that can reach nothing" {
  var game = with_bathtub_home()
  expect not game.is_stranded() and game.next_catch() == :nothing

  slide_to(edit game, 14)
  step_until(edit game, it => it.stance.floor != 1)
  expect game.is_stranded()
  game.lower()
  expect game.load() == :clock and game.favors == 1
}

// Sets the crane down anywhere, without the moves that would get it there.
pub fn put(edit game: Game, floor: Int, pace: Int, notch: Notch) {
  game.stance = Stance { floor, pace, notch }
}
