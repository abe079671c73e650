// Where things are in the picture. The origin is at the foot of the building's left wall.
import ../rules/building { Building, Place, bay_paces }
import ./shapes { Point, Rect }

pub const pace_width = 18.0
pub const bay_width = pace_width * F64(bay_paces)
pub const story_height = 180.0

pub fn pace_x(pace: F64) -> F64 { (pace + 0.5) * pace_width }
pub fn floor_y(floor: Int) -> F64 { -F64(floor) * story_height }

pub fn ledge_point(place: Place) -> Point {
  Point((F64(place.bay) + 0.5) * bay_width, floor_y(place.floor))
}

// The middle of the sill of the window that's beneath a place.
pub fn sill_point(place: Place) -> Point { ledge_point(place).moved(0, 112) }

pub fn wall_area(building: Building) -> Rect {
  top = floor_y(building.roof())
  Rect(0, top, F64(building.bays()) * bay_width, -top)
}

// All that's painted: the building, with its street and its sky.
pub fn plate_area(building: Building) -> Rect {
  wall = wall_area(building)
  Rect(-290, wall.y - 270.0, wall.width + 620.0, wall.height + 340.0)
}
