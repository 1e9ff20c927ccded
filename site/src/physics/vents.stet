// The two vents on deck. They're kept apart from the Ship, so nothing that weighs, floats or rolls
// a ship can depend on them.
import ./geometry { Point }
import ./hull { Hull, in_meters }

// These are in decimeters, up from the deck and in from its edges.
pub type Height = Int where 3 <= it <= 25
pub type Inset = Int where 5 <= it <= 35

pub data Vents { height: Height = 8, inset: Inset = 10 }

pub type Side = port | starboard

// On the upright ship.
pub fn Vents.mouth(self, hull: Hull, side: Side) -> Point {
  point = hull.deck_edge() + Point { x: -in_meters(@inset), y: in_meters(@height) }
  if side == :port { point.mirrored() } else { point }
}
