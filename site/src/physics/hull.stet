// The shape of the hull's cross section, with the keel at the origin.
import ./geometry { Point, Polygon }

// The ship keeps the same section for this many meters.
pub const ship_length = 40

// These are in decimeters. Within these limits, every hull is convex and has room for the cargo.
pub type Width = Int where 80 <= it <= 160
pub type Depth = Int where 50 <= it <= 90
pub type Rise = Int where 0 <= it <= 25
pub type Rounding = Int where 0 <= it <= 25

// The bilge is the corner between the bottom and the side. `rise` is its height above the keel, and
// `rounding` is how far the curve that softens it reaches along each of them.
pub data Hull {
  deck_width: Width,
  bottom_width: Width,
  depth: Depth,
  rise: Rise = 0,
  rounding: Rounding = 0,
}

const bilge_steps = 8

pub fn in_meters(decimeters: Int) -> F64 { F64(decimeters) / 10.0 }

// Both of these are on the right side.
pub fn Hull.deck_edge(self) -> Point {
  Point { x: in_meters(@deck_width) / 2.0, y: in_meters(@depth) }
}

pub fn Hull.bilge(self) -> Point {
  Point { x: in_meters(@bottom_width) / 2.0, y: in_meters(@rise) }
}

// The height of the inner bottom, on which the tank or the cargo stands.
pub fn Hull.floor(self) -> F64 { 0.7 + in_meters(@rise) / 2.0 }

pub fn Hull.section(self) -> Polygon {
  claim result.corners.size <= 21 and result.is_within(10.0)
  claim never panics

  right = @right_side()
  Polygon { corners: right + right[1..].reversed().map(corner => corner.mirrored()) }
}

// The corners from the keel up to the deck.
fn Hull.right_side(self) -> List<Point> {
  claim 3 <= result.size <= 11 and every corner in result { corner.is_within(10.0) }

  keel = Point {}
  if @rounding == 0 { return [keel, @bilge(), @deck_edge()] }

  (start, end) = (@curve_end_toward(keel), @curve_end_toward(@deck_edge()))
  var corners: List<Point> = [keel]
  for step in 0..=bilge_steps {
    share = F64(step) / F64(bilge_steps)
    corners.push(start.toward(@bilge(), share).toward(@bilge().toward(end, share), share))
  }

  corners.push(@deck_edge())
  corners
}

fn Hull.curve_end_toward(self, corner: Point) -> Point {
  proved require corner == Point {} or corner == @deck_edge()
  claim result.is_within(9.5)

  @bilge().toward(corner, in_meters(@rounding) / (corner - @bilge()).length())
}

// Returns 0 for a height that's above the deck or below the keel.
pub fn Hull.width_at(self, height: F64) -> F64 {
  side = @right_side()
  for i in 1..side.size {
    (low, high) = (side[i - 1], side[i])
    if low.y < height <= high.y {
      return 2.0 * low.toward(high, (height - low.y) / (high.y - low.y)).x
    }
  }

  0.0
}
