import ./building { Floor }

const house =
  Building([Floor("...=="), Floor("=~=.=", scaffolds: [4]), Floor("=====", scaffolds: [3])])

fn at(floor: Int, pace: Int, notch: Notch) -> Stance { Stance { floor, pace, notch } }

test "it shuffles toward its heavier end" {
  expect at(0, 2, 4).stepped(house, :bathtub) == at(0, 3, 4)
  expect at(0, 2, 2).stepped(house, :bathtub) == at(0, 1, 2)
  expect at(0, 2, 4).stepped(house, :crib) == at(0, 1, 4)
}

test "posts stop it at each end" {
  expect at(1, 0, 1).next_step(house, none) == :lean
  expect at(1, 24, 14).next_step(house, none) == :lean
}

test "it grips stone, and not an awning, a gap or the sky" {
  expect at(0, 4, 3).stepped(house, :bathtub) == at(1, 4, 3)
  expect at(0, 5, 3).next_step(house, :bathtub) == :rest
  expect at(0, 15, 3).next_step(house, :bathtub) == :rest
  expect at(2, 20, 3).next_step(house, :bathtub) == :rest
}

test "walking off an edge sets it on the floor below" {
  expect at(1, 14, 4).next_step(house, :bathtub) == :slip(:edge)
  expect at(1, 14, 4).stepped(house, :bathtub) == at(0, 14, 4)
}

test "over a gap, a slip drifts to the nearest footing and doesn't fall twice" {
  expect at(2, 15, 1).stepped(house, none) == at(1, 14, 1)
}

test "over an awning, a crib comes straight down, and a bathtub drifts to the nearer stone" {
  shop = Building([Floor("...="), Floor("=~=="), Floor("====")])
  expect at(2, 6, 1).stepped(shop, :crib) == at(1, 6, 1)
  expect at(2, 6, 1).stepped(shop, :bathtub) == at(1, 4, 1)
  expect at(2, 8, 1).stepped(shop, :bathtub) == at(1, 10, 1)
}

test "an awning bears a crib, but not a bathtub" {
  expect at(1, 4, 11).stepped(house, :crib) == at(1, 5, 11)
  expect at(1, 4, 4).next_step(house, :bathtub) == :slip(:awning)
  expect at(1, 7, 3).next_step(house, :bathtub) == :slip(:awning)
}

test "scaffolding catches a load that hangs far out" {
  expect at(0, 3, 11).next_step(house, :crib) == :tug
  expect at(1, 8, 11).next_step(house, :crib) == :slip(:snag)
  expect at(0, 6, 8).next_step(house, :bathtub) == :tug
  expect at(0, 8, 7).slid(:arm, house, :crib) is none
}

test "scaffolding lets by a close load, a bare hook and a crane that backs away" {
  expect at(0, 7, 7).next_step(house, :bathtub) == :shuffle(:arm)
  expect at(0, 2, 12).next_step(house, none) == :shuffle(:arm)
  expect at(0, 8, 9).next_step(house, :crib) == :shuffle(:tail)
}

test "the hook stays on the arm" {
  expect at(0, 0, 1).slid(:tail, house, none) is none
  expect at(0, 0, 14).slid(:arm, house, none) is none
}
