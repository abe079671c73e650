// The crane as a pair of scales. A moment is a weight in kilograms times its distance from the mast
// in notches. They're whole numbers, so that "exactly level" needs no tolerance.
import ./things { Thing }

pub const last_notch = 14
pub const hook_kilograms = 32
pub const counterweight_moment = 360

// A place on the arm where the hook can hang, counted outward from the mast.
pub type Notch = Int where 1 <= it <= last_notch

// The arm points to the right, and the tail carries the counterweight.
pub table End | direction: Int {
  tail        | -1
  arm         | 1
}

pub fn hanging_kilograms(load: Thing?) -> Int {
  // The hook's own weight counts, with a load or without.
  claim if load is some(thing) {
    result - thing.kilograms == hook_kilograms
  } else {
    result == hook_kilograms
  }

  hook_kilograms + (load?.kilograms else 0)
}

// Returns none if the crane is level.
pub fn heavier_end(load: Thing?, notch: Notch) -> End? {
  // Nothing can be climbed without something to carry.
  claim if load is none { result is not none }

  moment = hanging_kilograms(load) * notch
  if moment == counterweight_moment { return none }
  if moment > counterweight_moment { :arm } else { :tail }
}

// How far the plumb line hangs from its mark, toward the arm. That's the hook's distance from the
// point of balance, in quarters of a notch.
pub fn plumb_line(load: Thing?, notch: Notch) -> Int {
  claim (result == 0) == (heavier_end(load, notch) is none)
  claim (result > 0) == (heavier_end(load, notch) == :arm)
  claim result * hanging_kilograms(load)
    == 4 * (hanging_kilograms(load) * notch - counterweight_moment)

  4 * notch - 4 * counterweight_moment / hanging_kilograms(load)
}

// Every thing balances, with a notch to spare on each side so that it can be carried either way.
pub fn balancing_notch(thing: Thing) -> Notch {
  claim heavier_end(thing, result) is none
  claim 1 < result < last_notch

  counterweight_moment / hanging_kilograms(thing)
}

pub proof fn heavier_things_balance_closer_in(heavier: Thing, lighter: Thing) {
  claim if heavier.kilograms > lighter.kilograms {
    balancing_notch(heavier) < balancing_notch(lighter)
  }
}
