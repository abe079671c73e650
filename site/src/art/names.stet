// Writes each owner's name on a slip of paper, which stays large enough to read from far off.
import browser
import ../rules/building { Place }
import ../rules/game { Game }
import ./brush { font, letter }
import ./camera { Camera, Screen, close_zoom, overview }
import ./layout { ledge_point, pace_width, sill_point }
import ./pigments { Pigment }
import ./pose { Pose, standing_height }
import ./quick { fill, stroke }
import ./shapes { Point, Rect, box, ease }

const style = "italic 14px"
const slip_height = 16.0

// How much a slip is enlarged, so that its type is never under 12 of the screen's pixels.
fn enlargement(zoom: F64) -> F64 { max(12.0 / (14.0 * zoom), 1.0) }

// On the smallest phones, the longest name has to be narrowed to fit beside its window.
fn narrowing(plain_width: F64, screen: Screen) -> F64 {
  min(0.48 * screen.width / plain_width, 1.0)
}

pub fn draw(pen: CanvasRenderingContext2D, game: Game, pose: Pose, camera: Camera, screen: Screen) {
  far_zoom = overview(game.plate.building, screen).zoom
  distance = ease(camera.zoom, from: close_zoom(screen), to: far_zoom)
  size = enlargement(camera.zoom)
  for i, errand in game.plate.errands {
    pigment: Pigment = if game.carried == i { :madder } else { :ink }
    pen.font = font(style)
    width = pen.measure_text(errand.owner).width + 8.0

    // From close by, there's room between the ledge and the window.
    over_window = ledge_point(errand.home).moved(0, 19.0 + slip_height * size / 2.0)
    middle =
      over_window.toward(place_slip(errand.home, width, game, pose, screen).at(0.5, 0.5), distance)
    tie_to_window(pen, middle, errand.home, size, pigment)

    slip = box(-width / 2.0, -slip_height / 2.0, width, slip_height)
    pen.save()
    pen.translate(middle.x, middle.y)
    pen.scale(size * narrowing(width, screen), size)
    fill(pen, slip, :paper)
    stroke(pen, slip, width: 0.7, pigment: pigment)
    letter(pen, errand.owner, Point(0, 4), style, pigment: pigment)
    pen.restore()
  }
}

fn tie_to_window(
  pen: CanvasRenderingContext2D,
  from: Point,
  home: Place,
  width: F64,
  pigment: Pigment,
) {
  sill = sill_point(home)
  jamb = Point(from.x.clamp(sill.x - 25.0, sill.x + 25.0), sill.y - 45.0)
  if jamb.x != from.x { stroke(pen, [from, jamb], width: width, pigment: pigment) }
}

// Where a slip goes while the whole plate shows. It stays between two floors, so it hides no ledge,
// and moves along to wherever it's least in the way.
fn place_slip(home: Place, plain_width: F64, game: Game, pose: Pose, screen: Screen) -> Rect {
  camera = overview(game.plate.building, screen)
  size = enlargement(camera.zoom)
  (width, height) = (plain_width * size * narrowing(plain_width, screen), slip_height * size)
  top = ledge_point(home).moved(0, 26)
  sights = sights_in(game, pose)

  clearance = width / 2.0 + 2.0 / camera.zoom
  middles =
    [top.x] + sights.flat_map(it => [it.area.x - clearance, it.area.x + it.area.width + clearance])
  slips = middles.map(x => {
    in_view = camera.nearest_in_view(Point(x, top.y), screen, clearance)
    Rect(in_view.x - width / 2.0, top.y, width, height)
  })

  slips.min_by(slip => {
    hidden = sights.sum(it => it.worth * slip.overlap(it.area)) / height
    hidden + (slip.at(0.5, 0).x - top.x).abs()
  }) else panic("there's always the place over the window")
}

// Something that a slip shouldn't hide. `worth` is how far a slip will move to uncover a unit of
// its width.
type Sight { area: Rect, worth: F64 }

fn Sight.new(origin: Point, area: Rect, worth: F64) -> Sight {
  Sight { area: Rect { ..area, x: origin.x + area.x, y: origin.y + area.y }, worth }
}

fn sights_in(game: Game, pose: Pose) -> List<Sight> {
  // This leaves out the crane's breathing and wobbling, which would make a slip flicker.
  height = standing_height + pose.stretch
  pivot = pose.feet.moved(0, -height)
  crane = Sight(pivot, Rect(-120, -45, 160, height + 45.0), 8)
  arm = Sight(pivot, Rect(40, -12, 245, 24), 4)
  hook = Sight(pivot.moved(F64(game.stance.notch) * pace_width, 12), Rect(-40, 0, 80, 85), 8)
  var sights: List<Sight> = [crane, arm, hook]
  for i, errand in game.plate.errands {
    sights.push(Sight(sill_point(errand.home), Rect(-34, -60, 68, 60), 1e6))
    if not game.is_home[i] and game.carried != i {
      sights.push(Sight(ledge_point(errand.start), Rect(-44, -70, 88, 70), 1e6))
    }
  }

  for floor, row in game.plate.building.floors {
    for bay in row.scaffolds {
      sights.push(Sight(ledge_point(Place { floor, bay }), Rect(-45, -135, 90, 80), 20))
    }
  }

  sights
}
