// Chooses what part of the plate the canvas shows.
import ../rules/building { Building }
import ./layout { plate_area, wall_area }
import ./pose { Pose }
import ./shapes { Point, mix }

// The canvas's size, in CSS pixels.
pub data Screen { width: F64, height: F64, pixel_ratio: F64 }

// `zoom` is how many CSS pixels there are to a unit of the picture.
pub data Camera { center: Point, zoom: F64 }

pub fn overview(building: Building, screen: Screen) -> Camera {
  area = plate_area(building)

  // A narrow screen gives up some of the street, to keep the building large.
  width = min(area.width, max(screen.width * 1.3, wall_area(building).width + 260.0))
  Camera { center: area.at(0.5, 0.5), zoom: min(screen.width / width, screen.height / area.height) }
}

// The whole arm has to fit across the screen, with a floor above the crane and a floor below.
pub fn close_zoom(screen: Screen) -> F64 {
  by_width = max(screen.width / 960.0, min(screen.width / 500.0, 0.9))
  min(by_width, screen.height / 500.0)
}

pub fn following(pose: Pose, building: Building, screen: Screen) -> Camera {
  middle = pose.feet.moved(85, -70.0 - pose.stretch / 2.0)
  zoom = close_zoom(screen)
  area = plate_area(building)
  right = max(wall_area(building).width + 150.0, pose.feet.x + 320.0)
  x = keep_inside(middle.x, screen.width / zoom, -150, right)
  y = keep_inside(middle.y, screen.height / zoom, area.y, area.y + area.height)
  Camera { center: Point(x, y), zoom }
}

fn keep_inside(center: F64, span: F64, low: F64, high: F64) -> F64 {
  if span >= high - low { return (low + high) / 2.0 }
  min(max(center, low + span / 2.0), high - span / 2.0)
}

// Where the camera has glided to after this long.
pub fn Camera.toward(self, other: Camera, seconds: F64) -> Camera {
  share = 1.0 - (-3.0 * seconds).exp()
  Camera { center: @center.toward(other.center, share), zoom: mix(@zoom, other.zoom, share) }
}

pub fn Camera.on_screen(self, point: Point, screen: Screen) -> Point {
  Point(
    (point.x - @center.x) * @zoom + screen.width / 2.0,
    (point.y - @center.y) * @zoom + screen.height / 2.0,
  )
}

pub fn Camera.nearest_in_view(self, point: Point, screen: Screen, margin: F64) -> Point {
  reach_x = max(screen.width / 2.0 / @zoom - margin, 0.0)
  reach_y = max(screen.height / 2.0 / @zoom - margin, 0.0)
  Point(
    point.x.clamp(@center.x - reach_x, @center.x + reach_x),
    point.y.clamp(@center.y - reach_y, @center.y + reach_y),
  )
}
