// The belongings that a crane may be asked to lift.

pub table Thing | label: Str      | kilograms: Int {
  piano         | "piano"         | 148
  bathtub       | "bathtub"       | 88
  stove         | "stove"         | 88
  bookcase      | "bookcase"      | 58
  clock         | "tall clock"    | 40
  aquarium      | "aquarium"      | 40
  armchair      | "armchair"      | 28
  lemon_tree    | "lemon tree"    | 13
  bicycle       | "bicycle"       | 13
  telescope     | "telescope"     | 13
  cello         | "cello"         | 8
  gramophone    | "gramophone"    | 8
  rocking_horse | "rocking horse" | 8
  birdcage      | "birdcage"      | 4
  crib          | "crib"          | 4
}

// A heavy thing is too much for an awning, and enough to walk the crane through scaffolding from
// the arm's yellow half.
pub fn Thing.is_heavy(self) -> Bool { @kilograms > 20 }
