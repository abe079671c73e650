test "a path is read as one shape for each M" {
  expect parse_path("M 0 0 L 4 0 4 2 0 2 Z M 1 -1.5 L 3 5")
    == [box(0, 0, 4, 2), line(1, -1.5, 3, 5)]
}

test "a curve bends halfway to its control point" {
  arch = parse_path("M 0 0 Q 4 8 8 0")[0]
  expect bounds(arch) == Rect(0, 0, 8, 4) and arch.last() == Point(8, 0)
}

expect Rect(0, 0, 4, 4).overlap(Rect(1, 2, 9, 9)) == 6.0
expect Rect(0, 0, 4, 4).overlap(Rect(5, 6, 1, 1)) == 0.0
