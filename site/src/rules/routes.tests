import ./balance { Notch }
import ./building { Floor, Ledge }

const house = Building([Floor("....=="), Floor("======", scaffolds: [3])])
const start = Stance { floor: 0, pace: 0, notch: 3 }
const upstairs = Place { floor: 1, bay: 5 }

test "a hook that's already there needs no moves" {
  expect find(start, Place { floor: 0, bay: 0 }, house, none)?.size == 1
}

test "a route is as short as it can be" {
  route = find(start, Place { floor: 0, bay: 1 }, house, none) else panic("no route")
  expect route.map(stance => Int(stance.notch)) == [3, 4, 5]
}

test "a bathtub gets past the scaffolding and upstairs, by moves that a player has" {
  route = find(start, upstairs, house, :bathtub) else panic("no route")
  expect route[0] == start and route.last()?.under_hook() == upstairs
  for i in 1..route.size {
    expect next_stances(route[i - 1], house, :bathtub).has(route[i])
  }
}

test "a crib can't pass the scaffolding, and a bare hook can't climb" {
  expect find(start, upstairs, house, :crib) is none
  expect find(start, upstairs, house, none) is none
}

// Counts the moves to a goal by spreading out from the start, with no numbering and no links.
fn fewest_moves(from: Stance, goal: Place, building: Building, load: Thing?) -> Int? {
  var seen = Set.of([from]), newest: List<Stance> = [from], moves = 0
  while not newest.any(it => it.under_hook() == goal) {
    if newest.is_empty() { return none }
    for stance in replace(edit newest, []) {
      (inward, outward) = (stance.slid(:tail, building, load), stance.slid(:arm, building, load))
      for next in [inward else stance, outward else stance, stance.stepped(building, load)] {
        if not seen.has(next) { newest.push(next) }
        seen.add(next)
      }
    }

    moves += 1
  }

  moves
}

type Bay = Int where 0 <= it < 4
type Story = Int where 0 <= it < 3
type Pace = Int where 0 <= it < 20
data FloorPlan { ledges: [Ledge; 4], stone: Bay, scaffold: Bay? }

fn FloorPlan.floor(self) -> Floor {
  ledges = List.filled_by(4, bay => if bay == @stone { Ledge.stone } else { @ledges[bay] })
  Floor { ledges, scaffolds: if @scaffold is some(bay) { [bay] } else { [] } }
}

test "on any small building, the search ends, and no route is shorter than its own" (
  plans: [FloorPlan; 3],
  from: (Story, Pace, Notch),
  load: Thing?,
) {
  building = Building(plans.map(it => it.floor()))
  stance = Stance { floor: from.0, pace: from.1, notch: from.2 }
  for floor in 0..3 {
    for bay in 0..4 {
      goal = Place { floor, bay }
      moves = find(stance, goal, building, load).map(route => route.size - 1)
      expect moves == fewest_moves(stance, goal, building, load)
    }
  }
}
