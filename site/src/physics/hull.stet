// The shape of the hull's cross section, with the keel at the origin.
import ./geometry { Point, Polygon }

// The ship keeps the same section for this many meters.
pub const ship_length = 40

// These are in decimeters. Within these limits, every hull is convex and has room for the cargo.
pub type Width = Int where 80 <= it <= 160
pub type Depth = Int where 50 <= it <= 90
pub type Rise = Int where 0 <= it <= 25
pub type Rounding = Int where 0 <= it <= 25

// The bilge is the corner between the bottom and the side. `rise` is its height above the keel, and
// `rounding` is how far the curve that softens it reaches along each of them.
pub data Hull {
  deck_width: Width,
  bottom_width: Width,
  depth: Depth,
  rise: Rise = 0,
  rounding: Rounding = 0,
}

const bilge_steps = 8

pub fn in_meters(decimeters: Int) -> F64 { F64(decimeters) / 10.0 }

// Both of these are on the right side.
pub fn Hull.deck_edge(self) -> Point {
  Point { x: in_meters(@deck_width) / 2.0, y: in_meters(@depth) }
}

pub fn Hull.bilge(self) -> Point {
  Point { x: in_meters(@bottom_width) / 2.0, y: in_meters(@rise) }
}

// The height of the inner bottom, on which the tank or the cargo stands.
pub fn Hull.floor(self) -> F64 { 0.7 + in_meters(@rise) / 2.0 }

pub fn Hull.section(self) -> Polygon {
  claim result.corners.size <= 21 and result.is_within(10.0)
  claim never panics

  right = @right_side()
  Polygon { corners: right + right[1..].reversed().map(corner => corner.mirrored()) }
}

// The corners from the keel up to the deck.
fn Hull.right_side(self) -> List<Point> {
  claim 3 <= result.size <= 11 and every corner in result { corner.is_within(10.0) }
  claim result[0] == Point {}
    and result[1].y <= in_meters(@rise) + 0.01
    and result[result.size - 1] == @deck_edge()
  claim every corner in result[1..] { 1.4 <= corner.x <= 8.1 }

  keel = Point {}
  if @rounding == 0 { return [keel, @bilge(), @deck_edge()] }

  (start, end) = (@curve_end_toward(keel), @curve_end_toward(@deck_edge()))
  var corners: List<Point> = [keel]
  for step in 0..=bilge_steps {
    share = F64(step) / F64(bilge_steps)
    corners.push(start.toward(@bilge(), share).toward(@bilge().toward(end, share), share))
  }

  corners.push(@deck_edge())
  corners
}

fn Hull.curve_end_toward(self, corner: Point) -> Point {
  proved require corner == Point {} or corner == @deck_edge()
  claim 1.45 <= result.x <= 8.05 and -0.1 <= result.y <= 9.1
  claim if corner == Point {} { result.y <= in_meters(@rise) + 0.001 }

  @bilge().toward(corner, in_meters(@rounding) / (corner - @bilge()).length())
}

// Returns 0 for a height that's above the deck or below the keel.
pub fn Hull.width_at(self, height: F64) -> F64 {
  claim if @floor() <= height <= in_meters(@depth) { 2.0 <= result <= 16.3 }

  side = @right_side()
  for i in 1..side.size {
    invariant if height > 0.0 { side[i - 1].y < height }

    (low, high) = (side[i - 1], side[i])
    if low.y < height <= high.y {
      proof is_wide_between(low, high, height)
      return 2.0 * low.toward(high, (height - low.y) / (high.y - low.y)).x
    }
  }

  0.0
}

proof fn is_wide_between(low: Point, high: Point, height: F64) {
  require low.is_within(10.0), high.is_within(10.0), low.y < height <= high.y, 1.4 <= high.x <= 8.1

  spec share = (height - low.y) / (high.y - low.y)
  claim if 1.4 <= low.x <= 8.1 or (low == Point {} and height >= 0.75 * high.y and height >= 0.5) {
    1.0 <= low.toward(high, share).x <= 8.15
  }

  prove 0.0 <= share <= 1.0
  prove if low == Point {} and height >= 0.75 * high.y and height >= 0.5 { share >= 0.74 }
}
