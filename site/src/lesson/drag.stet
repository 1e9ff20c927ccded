// What a hand does as it moves across the scene. Points are in meters, with the sea at y = 0.
import ../physics/geometry { Point, wrapped }

// Within this distance of the pivot a small move is a large angle, so it counts for less.
const steady_radius = 2.5

pub data Drag { pointer: Int, pivot: Point, last: Point }

// How many degrees clockwise the hand goes around the pivot in moving to this point.
pub fn Drag.turn_to(self, point: Point) -> F64 {
  (from, to) = (@last - @pivot, point - @pivot)
  leverage = min(min(from.length(), to.length()) / steady_radius, 1.0)
  wrapped(bearing(to) - bearing(from)) * leverage
}

fn bearing(point: Point) -> F64 { point.x.atan2(point.y).to_degrees() }
