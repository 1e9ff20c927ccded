// Turns meters into the scene's own units, in which the sea is at y = 0 and y grows downward.
import ../physics/geometry { Point, Polygon }
import ../physics/hull { Hull, in_meters }
import ../physics/ship { Ship }
import ../physics/stance { Stance }
import ../physics/vents { Side, Vents }

pub const units_per_meter = 20.0

// This much is always in view. A frame of another shape shows more sea and sky around it.
pub const width = 440.0
pub const height = 385.0
pub const sky_height = 215.0
const label_room = 36.0

pub fn in_units(point: Point) -> Point { Point { x: point.x, y: -point.y } * units_per_meter }

pub fn in_world(units: Point) -> Point { Point { x: units.x, y: -units.y } / units_per_meter }

// The point that's under the pointer, in meters, as if the camera hadn't panned. The browser
// centers the view in its frame, and makes it as large as will fit.
pub fn point_under(event: PointerEvent) -> Point {
  scale = max(min(event.width / width, event.height / height), 0.01)
  from_center = Point { x: event.x - event.width / 2.0, y: event.y - event.height / 2.0 } / scale
  in_world(from_center + Point { y: height / 2.0 - sky_height })
}

pub fn pair(point: Point) -> Text { "{point.x.to_fixed(2)},{point.y.to_fixed(2)}" }

pub fn points(polygon: Polygon) -> Text {
  polygon.corners.map(corner => pair(in_units(corner))).join(" ")
}

// The camera follows the middle of the hull sideways, so the ship turns about that point.
pub fn middle_of(ship: Ship) -> Point { Point { y: in_meters(ship.hull.depth) / 2.0 } }

// Where the keel is. A ship that's sinking starts with its highest corner at the surface.
pub fn keel_position(ship: Ship, heel: F64, stance: Stance?) -> Point {
  sea_level = stance?.sea_level()
    else ship.hull.section().turned(heel).corners.map(corner => corner.y).max()
    else 0.0
  -in_units(Point { x: middle_of(ship).turned(heel).x, y: sea_level })
}

// How far down the camera looks, to keep the hull, G and any vents clear of the labels. It looks up
// at a light ship that's on its side, and shares the overlap if a hull is too tall for both.
pub fn pan(ship: Ship, heel: F64, keel: Point, vents: Vents? = none) -> F64 {
  // The knobs are at the corners that the hull has before it's rounded.
  sharp = Hull { ..ship.hull, rounding: 0 }
  mouths = Side.all.filter_map(side => vents?.mouth(ship.hull, side))
  shown = sharp.section().corners + [ship.center_of_gravity(heel)] + mouths
  heights = shown.map(point => keel.y + in_units(point.turned(heel)).y)
  too_low = (heights.max() else 0.0) + label_room - (height - sky_height)
  too_high = label_room - sky_height - (heights.min() else 0.0)
  if too_low + too_high > 0.0 { (too_low - too_high) / 2.0 } else { 0.0.clamp(too_low, -too_high) }
}
