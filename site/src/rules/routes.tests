import ./building { Floor }

const house = Building([Floor("....=="), Floor("======", scaffolds: [3])])
const start = Stance { floor: 0, pace: 0, notch: 3 }
const upstairs = Place { floor: 1, bay: 5 }

test "a hook that's already there needs no moves" {
  expect find(start, Place { floor: 0, bay: 0 }, house, none)?.size == 1
}

test "a route is as short as it can be" {
  route = find(start, Place { floor: 0, bay: 1 }, house, none) else panic("no route")
  expect route.map(stance => Int(stance.notch)) == [3, 4, 5]
}

test "a bathtub gets past the scaffolding and upstairs, by moves that a player has" {
  route = find(start, upstairs, house, :bathtub) else panic("no route")
  expect route[0] == start and route.last()?.under_hook() == upstairs
  for i in 1..route.size {
    expect next_stances(route[i - 1], house, :bathtub).has(route[i])
  }
}

test "a crib can't pass the scaffolding, and a bare hook can't climb" {
  expect find(start, upstairs, house, :crib) is none
  expect find(start, upstairs, house, none) is none
}
