// What a hand does as it moves across the scene. Points are in meters, with the sea at y = 0.
import ../physics/geometry { Point, wrapped }
import ../physics/ship { Ship }
import ./setting { Setting }

// Within this distance of the pivot a small move is a large angle, so it counts for less.
const steady_radius = 2.5

// A knob on the ship, and the settings that moving it outward and upward change.
pub table Handle  | side: F64 | outward: Setting? | upward: Setting {
  port_deck       | -1.0      | :deck_width       | :depth
  starboard_deck  | 1.0       | :deck_width       | :depth
  port_bilge      | -1.0      | :bottom_width     | :rise
  starboard_bilge | 1.0       | :bottom_width     | :rise
  cargo           | 1.0       | none              | :lift
}

// A ship is held at whole degrees, and `spare` is the part of a degree that the hand is ahead of
// it.
pub data Turn { pivot: Point, last: Point, spare: F64 = 0.0 }

// A pull is measured from how things were when it began. Reshaping a hull changes how it floats, so
// following the knob itself would make it run away from the hand.
pub data Pull { handle: Handle, start: Point, heel: F64, ship: Ship }

pub type Grip = turning(Turn) | pulling(Pull)
pub data Drag { pointer: Int, grip: Grip }

// On the upright ship.
pub fn Handle.position(self, ship: Ship) -> Point {
  point = match self {
    :port_deck | :starboard_deck => ship.hull.deck_edge()
    :port_bilge | :starboard_bilge => ship.hull.bilge()
    :cargo => ship.cargo_section().corners[1]
  }

  Point { x: point.x * @side, y: point.y }
}

// How many degrees clockwise the hand goes around the pivot in moving to this point.
pub fn Turn.angle_to(self, point: Point) -> F64 {
  (from, to) = (@last - @pivot, point - @pivot)
  leverage = min(min(from.length(), to.length()) / steady_radius, 1.0)
  wrapped(bearing(to) - bearing(from)) * leverage
}

fn bearing(point: Point) -> F64 { point.x.atan2(point.y).to_degrees() }

// The values that the handle's settings should have when the hand is at this point.
pub fn Pull.settings_at(self, point: Point) -> List<(Setting, Int)> {
  moved = (point - @start).turned(-@heel)
  var values: List<(Setting, Int)> = [@moved_by(@handle.upward, moved.y)]

  // A width grows on both sides at once.
  if @handle.outward is some(width) { values.push(@moved_by(width, 2.0 * moved.x * @handle.side)) }
  values
}

fn Pull.moved_by(self, setting: Setting, meters: F64) -> (Setting, Int) {
  first = setting.on(@ship, none) else panic("every ship has a hull and a lift")
  (setting, (F64(first) + meters * 10.0).round().to_int_clamped(setting.least, setting.most))
}
