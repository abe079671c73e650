import test_tabs { TestColor, open_blank_tab, wait }
import ../picture { Picture }
import ../player { choose_plate, lower_when_told, open_game, slide_to, wait_for }
import ../rules/building { Ledge, Place }

with test_tabs

// The window is tall, so that even the observatory's planks are several pixels thick.
fn open_plate(chapter: Chapter, width: Int = 1500, height: Int = 1500) -> Picture {
  tab = open_blank_tab()
  tab.resize(width, height)
  tab.visit("/")
  tab.set_frame_rate(4)
  choose_plate(tab, chapter)
  wait(1s)
  Picture(tab, chapter)
}

// This doesn't use layout.stet, so that a mistake there shows.
fn point_in(place: Place, x: F64, y: F64) -> Point {
  Point(90.0 * F64(place.bay) + x, -180.0 * F64(place.floor) + y)
}

// The sky is a thin wash of a dark pigment, which the paper shows through.
fn is_solid(it: TestColor) -> Bool { it.a > 240 }

// A line that's drawn by hand wavers, so this looks a little above and below.
fn has_ink_near(picture: Picture, point: Point) -> Bool {
  [0.0, -1.0, 1.0, -2.0, 2.0].any(down => picture.color(point.moved(0, down)).r < 160)
}

fn painted_ledge(picture: Picture, place: Place) -> Ledge {
  stripe = picture.color(point_in(place, 37.5, 9))
  if stripe.r - stripe.g > 50 and picture.color(point_in(place, 52.5, 9)).g > 225 { return :awning }

  // A nib's line thins here and there, so each edge is looked for in two places.
  is_slab =
    [13.0, 0.0].all(y => [37.5, 43.5].any(x => has_ink_near(picture, point_in(place, x, y))))
  if is_slab { :stone } else { :gap }
}

// A scaffold's middle plank runs across the window that's behind it.
fn shows_plank_across(picture: Picture, place: Place) -> Bool {
  [30.0, 60.0].all(x => {
    wood = picture.color(point_in(place, x, -109.5))
    wood.r > wood.g + 25 and wood.g > wood.b + 15 and wood.g < 200
  })
}

fn shows_scaffold(picture: Picture, place: Place) -> Bool {
  netting = picture.color(point_in(place, 76, -82))
  planks = [point_in(place, 78, -112), point_in(place, 58, -62)]
  is_solid(netting) and netting.g > netting.r and planks.all(plank => has_ink_near(picture, plank))
}

fn shows_waiting_window(picture: Picture, place: Place) -> Bool {
  glass = picture.color(point_in(place, 28, 78))
  glass.r < 165 and glass.b - glass.g > 12
}

fn shows_post(picture: Picture, floor: Int, x: F64) -> Bool {
  iron = picture.color(Point(x, -180.0 * F64(floor) - 20.0))
  is_solid(iron) and iron.b > iron.g
}

// Any thing has far more contrast than the wall behind it.
fn shows_thing(picture: Picture, place: Place) -> Bool {
  greens = List.filled_by(16, i => picture.color(point_in(place, 44, -3.0 * F64(i + 2))).g).sorted()
  greens[15] - greens[0] > 50
}

test "every plate's ledges, awnings, scaffolding and owners' windows are painted as planned" {
  set_time_limit(300s)
  chapter = each(Chapter.all)
  (plate, picture) = (chapter.plate(), open_plate(chapter))
  var misdrawn = List<(Place, Text)>()
  for floor, row in plate.building.floors {
    for bay, ledge in row.ledges {
      place = Place { floor, bay }
      if shows_scaffold(picture, place) != row.scaffolds.has(bay) {
        misdrawn.push((place, "scaffold"))
      }

      if row.scaffolds.has(bay) and not shows_plank_across(picture, place) {
        misdrawn.push((place, "hidden scaffold"))
      }

      if floor == 0 { continue }
      if painted_ledge(picture, place) != ledge { misdrawn.push((place, "ledge")) }
      is_home = plate.errands.any(errand => errand.home == place)
      if shows_waiting_window(picture, place) != is_home { misdrawn.push((place, "window")) }
    }
  }

  expect misdrawn == []
}

test "every plate's things are painted where they wait, and its posts where the crane can lean" {
  set_time_limit(300s)
  chapter = each(Chapter.all)
  (plate, picture) = (chapter.plate(), open_plate(chapter))
  for errand in plate.errands { expect shows_thing(picture, errand.start) }

  // No plate has a thing here.
  expect not shows_thing(picture, Place { floor: 1, bay: 2 })

  for floor, row in plate.building.floors {
    expect shows_post(picture, floor, -12) == (row.ledges.first() != :gap)
    expect shows_post(picture, floor, 90.0 * F64(row.ledges.size) + 12.0)
      == (row.ledges.last() != :gap)
  }
}

test "the scaffolding outside Ms. Quill's window still shows once her lamp is lit" {
  set_time_limit(300s)
  tab = open_game()
  choose_plate(tab, :warehouse)
  slide_to(tab, 14)
  lower_when_told(tab, "It takes up the bookcase")
  slide_to(tab, 7)
  wait(4500ms)
  slide_to(tab, 4)
  wait_for(tab, "Level, and rising")
  slide_to(tab, 7)
  lower_when_told(tab, "Ms. Quill shelves her novels")
  tab.press("p")
  tab.set_frame_rate(4)
  tab.resize(1500, 1500)
  wait(3s)
  expect shows_plank_across(Picture(tab, :warehouse), Place { floor: 0, bay: 7 })
}

// Returns the height, in the screen's pixels, of the slip of paper that's beneath a point.
fn slip_pixels(picture: Picture, top: Point, zoom: F64) -> Int {
  is_paper = List.filled_by((150.0 * zoom).to_int_clamped(1, 100), i => {
    it = picture.color(top.moved(0, F64(i) / zoom))
    is_solid(it) and it.r == 250 and it.g == 244
  })

  (is_paper.find_last_where(it => it) else -1) - (is_paper.find(true) else 0) + 1
}

test "on a phone, each of Plate VI's owners has a full-sized name beside their window" {
  set_time_limit(300s)
  picture = open_plate(:observatory, width: 360, height: 640)
  for errand in Chapter.observatory.plate().errands {
    // The crane is in the way of the porter's, which begins at the tip of its arm.
    margins: List<F64> = if errand.home.floor == 1 { [226.0] } else { [-11.0, 101.0] }
    expect margins.any(x => slip_pixels(picture, point_in(errand.home, x, 15), 0.192) >= 12)
  }
}
