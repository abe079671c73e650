// The six plates. Each lists its errands in an order that needs no favor from the neighbors.
import json { Json }
import ./building { Building, Floor, Place }
import ./plate { Errand, Plate }

pub table Chapter | numeral: Str {
  cottage         | "I"
  terrace         | "II"
  seaside         | "III"
  townhouse       | "IV"
  warehouse       | "V"
  observatory     | "VI"
}

Chapter is Json

pub fn Chapter.plate(self) -> Plate {
  match self {
    :cottage => cottage
    :terrace => terrace
    :seaside => seaside
    :townhouse => townhouse
    :warehouse => warehouse
    :observatory => observatory
  }
}

pub fn Chapter.next(self) -> Chapter? { Chapter.all.get(Int(self) + 1) }

fn at(floor: Int, bay: Int) -> Place { Place { floor, bay } }

const cottage = Plate {
  title: "Pudding Lane",
  habit: "The young crane cannot walk on purpose. It only leans, and follows. When perfectly balanced it has nowhere left to go but up.",
  ending: "The fledgling sits a long while on its first roof, holding nothing, and seems surprised at how well that suits it.",
  building: Building([
    Floor("=====.."),
    Floor("...===="),
    Floor("======."),
    Floor("======="),
  ]),
  errands: [
    Errand {
      thing: :bathtub,
      owner: "Mr. Oddie",
      likeness: :hat,
      start: at(0, 1),
      home: at(1, 3),
      homecoming: "Mr. Oddie has got in with his hat on. He says the water can follow.",
    },
    Errand {
      thing: :armchair,
      owner: "Mrs. Adeyemi",
      likeness: :white_bun,
      start: at(1, 4),
      home: at(2, 5),
      homecoming: "The armchair still has the dent of Mr. Adeyemi in it. She gives it the window.",
    },
    Errand {
      thing: :crib,
      owner: "the Linnets",
      likeness: :bob,
      start: at(2, 6),
      home: at(3, 2),
      homecoming: "The crib is in, with a week to spare. The crane lets go very slowly.",
    },
  ],
}

const terrace = Plate {
  title: "Bellwether Terrace",
  habit: "Scaffolding is the bramble of its habitat. A light load must hang far out, where it bends the arm and snags. A close one passes clean through.",
  ending: "It comes away with a little paint on its beak, which it will keep until the spring molt.",
  building: Building([
    Floor("====...."),
    Floor("..======", scaffolds: [5]),
    Floor("=====..."),
    Floor("..======", scaffolds: [6]),
    Floor("========", scaffolds: [5]),
  ]),
  errands: [
    Errand {
      thing: :piano,
      owner: "Miss Okoro",
      likeness: :curls,
      start: at(0, 2),
      home: at(1, 6),
      homecoming: "Miss Okoro plays one chord, to ask the room what it thinks.",
    },
    Errand {
      thing: :cello,
      owner: "old Mr. Vance",
      likeness: :hat,
      start: at(1, 7),
      home: at(2, 1),
      homecoming: "Mr. Vance has heard a piano downstairs, and is looking for his good tie.",
    },
    Errand {
      thing: :clock,
      owner: "the Misses Tull",
      likeness: :red_bun,
      start: at(2, 3),
      home: at(3, 7),
      homecoming: "The clock strikes nineteen. The Misses Tull agree that it has traveled well.",
    },
    Errand {
      thing: :birdcage,
      owner: "Captain Reyes",
      likeness: :cap,
      start: at(3, 6),
      home: at(4, 1),
      homecoming: "The canary has never been so high, and takes all the credit.",
    },
  ],
}

const seaside = Plate {
  title: "Marine Parade",
  habit: "On the coast it will trot along an awning, provided that its load is under 20 kg. Canvas gives it nothing to grip, and will not bear a stove.",
  ending: "The gulls, who were here first, move up a little to make room.",
  building: Building([
    Floor("...=====."),
    Floor(".==~~~==="),
    Floor("===...==="),
    Floor("===~~===="),
    Floor("=========", scaffolds: [5]),
  ]),
  errands: [
    Errand {
      thing: :bicycle,
      owner: "Nurse Patel",
      likeness: :cap,
      start: at(0, 2),
      home: at(1, 7),
      homecoming: "Nurse Patel rings the bell twice, which is how she says most things.",
    },
    Errand {
      thing: :stove,
      owner: "Nonna Bruni",
      likeness: :white_bun,
      start: at(1, 8),
      home: at(2, 1),
      homecoming: "There are onions frying before the hook is clear. The crane is told it looks thin.",
    },
    Errand {
      thing: :gramophone,
      owner: "the Dunlins",
      likeness: :bob,
      start: at(2, 2),
      home: at(3, 7),
      homecoming: "The Dunlins have no chairs yet, so they may as well dance.",
    },
    Errand {
      thing: :bookcase,
      owner: "Dr. Finch",
      likeness: :red_bun,
      start: at(3, 8),
      home: at(4, 4),
      homecoming: "Dr. Finch opens one book to see that it's dry, and is lost for the evening.",
    },
  ],
}

const townhouse = Plate {
  title: "The Three Sisters",
  habit: "Some ledges can be reached only from above. The crane is not ashamed to slip, and a wise one will often do it on purpose. But it minds what it gives away first, for a bare hook cannot climb.",
  ending: "It went up, and down, and up again. Observers who have raised children report nothing unusual.",
  building: Building([
    Floor("=====...."),
    Floor("...====..", scaffolds: [7]),
    Floor(".===~~==."),
    Floor("===...===", scaffolds: [3]),
    Floor("=====....", scaffolds: [4]),
    Floor("========="),
  ]),
  errands: [
    Errand {
      thing: :lemon_tree,
      owner: "Mr. Haddad",
      likeness: :hat,
      start: at(0, 6),
      home: at(1, 2),
      homecoming: "It grew from a pip that he brought from his mother's yard. He turns it to face south.",
    },
    Errand {
      thing: :aquarium,
      owner: "little Wren",
      likeness: :bob,
      start: at(0, 3),
      home: at(2, 7),
      homecoming: "Wren counts the fish twice. There is one more than they set out with.",
    },
    Errand {
      thing: :rocking_horse,
      owner: "the Moss twins",
      likeness: :curls,
      start: at(2, 8),
      home: at(4, 4),
      homecoming: "The twins have agreed to take turns, and are both taking the first.",
    },
    Errand {
      thing: :armchair,
      owner: "Grandfather Lu",
      likeness: :cap,
      start: at(4, 6),
      home: at(5, 1),
      homecoming: "Grandfather Lu says he will only try it for a minute. Please do not wake him.",
    },
  ],
}

const warehouse = Plate {
  title: "Tallow Wharf",
  habit: "Like the heron, it is a patient angler. It will stand at the very brink of a ledge, and reach for what lies across the gap.",
  ending: "For ninety years the wharf held candles and never lit one. Look at it now.",
  building: Building([
    Floor(".....====="),
    Floor("===~~~===.", scaffolds: [8]),
    Floor("==..===..."),
    Floor(".====..===", scaffolds: [5]),
    Floor("===~~====."),
    Floor("==..===.=="),
    Floor("==========", scaffolds: [7]),
  ]),
  errands: [
    Errand {
      thing: :bookcase,
      owner: "Ms. Quill",
      likeness: :red_bun,
      start: at(0, 4),
      home: at(1, 7),
      homecoming: "Ms. Quill shelves her novels by how much they made her cry.",
    },
    Errand {
      thing: :cello,
      owner: "young Tomas",
      likeness: :bob,
      start: at(1, 9),
      home: at(2, 1),
      homecoming: "Tomas has been practicing in a cupboard. He had no idea he was so loud.",
    },
    Errand {
      thing: :stove,
      owner: "the Baptistes",
      likeness: :curls,
      start: at(2, 0),
      home: at(3, 9),
      homecoming: "The Baptistes lay eleven places. They know nobody here, yet.",
    },
    Errand {
      thing: :bicycle,
      owner: "Postman Ives",
      likeness: :hat,
      start: at(3, 8),
      home: at(5, 1),
      homecoming: "He has brought things to everyone else for thirty years. He asks where to sign.",
    },
    Errand {
      thing: :bathtub,
      owner: "Admiral Crake",
      likeness: :cap,
      start: at(5, 2),
      home: at(6, 8),
      homecoming: "The Admiral is afloat again, and can see the river from the taps.",
    },
  ],
}

const observatory = Plate {
  title: "The Old Observatory",
  habit: "Nobody knows why it climbs. It keeps nothing that it carries, builds no nest of its own, and arrives at the top with an empty hook.",
  ending: "From here it can see every window it has ever lit. The author now believes that this is the nest.",
  building: Building([
    Floor("..====.."),
    Floor("===~~===", scaffolds: [7]),
    Floor("==..===."),
    Floor(".====.=="),
    Floor("==~~===."),
    Floor("===..===", scaffolds: [4]),
    Floor("..====.."),
    Floor("===..==="),
    Floor("========", scaffolds: [6]),
  ]),
  errands: [
    Errand {
      thing: :armchair,
      owner: "Porter Gale",
      likeness: :cap,
      start: at(0, 5),
      home: at(1, 1),
      homecoming: "The porter has stood at this door since he was twenty. He sits down.",
    },
    Errand {
      thing: :gramophone,
      owner: "Madame Sorel",
      likeness: :red_bun,
      start: at(0, 2),
      home: at(3, 6),
      homecoming: "It is her own voice on the record. She still takes the high note with it.",
    },
    Errand {
      thing: :piano,
      owner: "Mr. Abara",
      likeness: :curls,
      start: at(3, 7),
      home: at(4, 0),
      homecoming: "He cannot play. But his daughter can, and she visits on Sundays.",
    },
    Errand {
      thing: :telescope,
      owner: "Professor Ito",
      likeness: :bob,
      start: at(4, 1),
      home: at(6, 6),
      homecoming: "The Professor checks that Saturn has been told of her new address.",
    },
    Errand {
      thing: :clock,
      owner: "Mrs. Plover",
      likeness: :white_bun,
      start: at(6, 5),
      home: at(7, 1),
      homecoming: "Mrs. Plover can't sleep without the tick. She is asleep by the tock.",
    },
    Errand {
      thing: :crib,
      owner: "someone not yet named",
      likeness: :hat,
      start: at(7, 6),
      home: at(8, 3),
      homecoming: "The lightest thing goes highest, as it generally does.",
    },
  ],
}
