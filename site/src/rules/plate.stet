// A plate of the naturalist's book is one level of the game: a building, and who's moving into it.
import ./building { Building, Place }
import ./things { Thing }

// What an owner can be told by, from the street.
pub type Likeness = hat | cap | bob | curls | red_bun | white_bun

// A thing waits on a floor at `start`. Its owner's window is just beneath the floor at `home`.
pub data Errand {
  key thing: Thing,
  owner: Text,
  likeness: Likeness,
  start: Place,
  home: Place,
  homecoming: Text,
}

// The last errand is delivered from the roof, so that finishing the move also finishes the climb.
pub data Plate { title: Text, habit: Text, ending: Text, building: Building, errands: List<Errand> }
  where errands.size >= 1 and errands[errands.size - 1].home.floor == building.roof()
