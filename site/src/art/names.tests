import ../rules/book { Chapter }

// The ledges and the waiting things. This doesn't use layout.stet, so that a mistake there shows.
fn kept_clear(game: Game) -> List<Rect> {
  building = game.plate.building
  ledges = List.filled_by(
    building.floors.size,
    floor => Rect(-24, -180.0 * F64(floor), 90.0 * F64(building.bays()) + 48.0, 24),
  )
  ledges + game.plate.errands.map(
    it => Rect(90.0 * F64(it.start.bay) + 1.0, -180.0 * F64(it.start.floor) - 70.0, 88, 70)
  )
}

test "standing back, each name is large and whole, and hides no ledge, thing, owner or name" {
  set_time_limit(120s)
  game = Game(each(Chapter.all).plate())
  (width, height) = each(
    (251.0, 235.0),
    (291.0, 270.0),
    (383.0, 275.0),
    (331.0, 342.0),
    (361.0, 502.0),
    (872.0, 600.0),
  )
  screen = Screen { width, height, pixel_ratio: 1 }
  camera = overview(game.plate.building, screen)
  expect 14.0 * enlargement(camera.zoom) * camera.zoom > 11.99

  // Typefaces differ in width.
  letter_width = each(5.5, 7.0)
  owners = game.plate.errands.map(
    it => Rect(90.0 * F64(it.home.bay) + 13.0, -180.0 * F64(it.home.floor) + 65.0, 64, 47)
  )
  for floor in 0..=game.plate.building.roof() {
    for pace in 0..game.plate.building.paces() by 2 {
      pose = Pose { feet: Point(18.0 * F64(pace) + 9.0, -180.0 * F64(floor)), reach: 4 }
      var taken = kept_clear(game) + owners
      for errand in game.plate.errands {
        plain_width = letter_width * F64(errand.owner.size) + 8.0
        slip = place_slip(errand.home, plain_width, game, pose, screen)
        expect taken.all(it => slip.overlap(it) == 0.0)
        for corner in [slip.at(0, 0), slip.at(1, 1)] {
          expect camera.nearest_in_view(corner, screen, 0) == corner
        }

        taken.push(slip)
      }
    }
  }
}
