// The two vents on deck. They're kept apart from the Ship, so nothing that weighs, floats or rolls
// a ship can depend on them.
must only panic explicitly

import ./curve { Curve, Degrees }
import ./geometry { Point }
import ./hull { Hull, in_meters }
import ./stance { Stance }

// These are in decimeters, up from the deck and in from its edges.
pub type Height = Int where 3 <= it <= 25
pub type Inset = Int where 5 <= it <= 35

pub data Vents { height: Height = 8, inset: Inset = 10 }

pub type Side = port | starboard

// On the upright ship.
pub fn Vents.mouth(self, hull: Hull, side: Side) -> Point {
  spec out = F64(hull.deck_width - 2 * @inset) / 20.0
  claim (result.x - if side == :port { -out } else { out }).abs() <= 1e-9
  claim (result.y - F64(hull.depth + @height) / 10.0).abs() <= 1e-9

  point = hull.deck_edge() + Point { x: -in_meters(@inset), y: in_meters(@height) }
  if side == :port { point.mirrored() } else { point }
}

// The waterline is found only to a micron or so, and a point that's exactly at it mustn't be
// missed.
const waterline_error = 5e-6

// The point is on the upright ship. One that's at the waterline counts too.
pub fn is_under_water(point: Point, stance: Stance) -> Bool {
  point.turned(stance.heel).y <= stance.sea_level() + waterline_error
}

pub fn Vents.are_flooding(self, hull: Hull, stance: Stance) -> Bool {
  // A mouth at or under the waterline is never missed, and one that's clear of it is never blamed.
  claim every side: Side {
    if @mouth(hull, side).turned(stance.heel).y <= stance.sea_level() { result }
  }

  claim if result {
    any side: Side {
      @mouth(hull, side).turned(stance.heel).y <= stance.sea_level() + 5e-6
    }
  }

  is_under_water(@mouth(hull, :port), stance) or is_under_water(@mouth(hull, :starboard), stance)
}

pub fn Vents.flooding_angle(self, hull: Hull, curve: Curve) -> Degrees {
  claim @are_flooding(hull, curve.stances[result])
  claim every degrees in 0..result { not @are_flooding(hull, curve.stances[degrees]) }

  curve.stances.find_where(stance => @are_flooding(hull, stance))
    else panic("an upturned ship's vents are under water")
}

// The curve is traced to starboard, so that's the edge that goes under.
pub fn deck_edge_angle(hull: Hull, curve: Curve) -> Degrees {
  claim is_under_water(hull.deck_edge(), curve.stances[result])
  claim every degrees in 0..result { not is_under_water(hull.deck_edge(), curve.stances[degrees]) }

  curve.stances.find_where(stance => is_under_water(hull.deck_edge(), stance))
    else panic("an upturned ship's deck is under water")
}
