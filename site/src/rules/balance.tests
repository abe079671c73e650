test "a bathtub balances close in, and a crib far out" {
  expect balancing_notch(:bathtub) == 3
  expect balancing_notch(:crib) == 10
}

test "one notch either way tips the crane" {
  expect heavier_end(:bathtub, 2) == :tail
  expect heavier_end(:bathtub, 3) is none
  expect heavier_end(:bathtub, 4) == :arm
}

test "the bare hook outweighs the tail only near the tip" {
  expect heavier_end(none, 11) == :tail
  expect heavier_end(none, 12) == :arm
}

test "the plumb line counts quarters of a notch from the point of balance" {
  expect plumb_line(:bathtub, 5) == 8
  expect plumb_line(:crib, 7) == -12
  expect plumb_line(none, 11) == -1
}
