// How far each errand's lamp has been turned up, from 0 to 1.
import ../rules/game { Game }

const seconds_to_light = 2.0

pub data Lamps { glows: List<F64> }

pub fn Lamps.new(game: Game) -> Lamps {
  Lamps { glows: game.is_home.map(is_home => if is_home { 1.0 } else { 0.0 }) }
}

pub fn Lamps.follow(edit self, game: Game, seconds: F64) {
  for i, is_home in game.is_home {
    if is_home { @glows[i] = min(@glows[i] + seconds / seconds_to_light, 1.0) }
  }
}

// Evening comes on as the lamps are lit.
pub fn Lamps.dusk(self) -> F64 { @glows.sum() / F64(@glows.size) }
