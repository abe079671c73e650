// Small plates for the tests, which won't change when the real ones do.
import ./building { Building, Floor, Place }
import ./plate { Errand, Plate }
import ./things { Thing }

fn errand(thing: Thing, start: (Int, Int), home: (Int, Int)) -> Errand {
  Errand {
    thing,
    owner: "Ada",
    likeness: :bob,
    start: Place { floor: start.0, bay: start.1 },
    home: Place { floor: home.0, bay: home.1 },
    homecoming: "The {thing.label} is home.",
  }
}

pub fn cottage() -> Plate {
  Plate {
    title: "A cottage",
    habit: "",
    ending: "All are home.",
    building: Building([Floor("..=="), Floor("===."), Floor("====", scaffolds: [2])]),
    errands: [
      errand(:bathtub, (0, 0), (1, 0)), errand(:clock, (1, 1), (1, 1)),
      errand(:crib, (0, 1), (2, 3)),
    ],
  }
}

// The thing waits right under the hook, and there's nothing to snag on.
pub fn yard(thing: Thing) -> Plate {
  Plate {
    ..cottage(),
    building: Building([Floor("...="), Floor("====")]),
    errands: [errand(thing, (0, 0), (1, 3))],
  }
}

// The thing waits right under the hook, and `floor` is five bays wide, with stone in its second.
pub fn balcony(thing: Thing, floor: Floor) -> Plate {
  Plate {
    ..cottage(),
    building: Building([Floor("....="), floor, Floor("=====")]),
    errands: [errand(thing, (0, 0), (2, 4))],
  }
}

// At the left end of floor 1, a hook at notch 1 can deliver, lift, deliver and then get a favor.
pub fn busy_ledge() -> Plate {
  Plate {
    ..balcony(:bathtub, Floor(".=...")),
    errands: [
      errand(:bathtub, (0, 0), (1, 1)), errand(:stove, (1, 1), (1, 1)),
      errand(:crib, (2, 4), (2, 4)),
    ],
  }
}
