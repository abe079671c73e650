import ../rules/book { Chapter }

test "the whole crane stays in view, from its plumb line to the tip of its arm" {
  building = each(Chapter.all).plate().building
  (width, height) = each((330.0, 370.0), (870.0, 600.0), (1400.0, 350.0))
  screen = Screen { width, height, pixel_ratio: 1 }
  feet = wall_area(building).at(each(0.0, 0.5, 1.0), each(0.0, 1.0))
  camera = following(Pose { feet, reach: 1 }, building, screen)
  for part in [feet, feet.moved(-120, -175), feet.moved(285, -120)] {
    expect camera.nearest_in_view(part, screen, 0) == part
  }
}
