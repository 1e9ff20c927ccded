// Points and polygons in the plane of the cross section.
import ./assumptions
import ./strips { area_inside, area_under }

// Both are in meters. x grows to the right, and y grows upward.
pub data Point { x: F64 = 0.0, y: F64 = 0.0 }
pub Point is vector

// The corners run counterclockwise.
pub data Polygon { corners: List<Point> }

// The prover can't follow `sin` and `cos`, so the one fact about them that the proofs rely on is
// checked each time that they're called.
pub type Rotation { pub readonly sine: F64, pub readonly cosine: F64 }
  claim is_on_unit_circle(@sine, @cosine)

fn is_on_unit_circle(sine: F64, cosine: F64) -> Bool {
  sine.abs() <= 1.0 and cosine.abs() <= 1.0 and (sine * sine + cosine * cosine - 1.0).abs() <= 1e-14
}

pub spec fn Point.is_within(self, meters: F64) -> Bool { @x.abs() <= meters and @y.abs() <= meters }

pub spec fn Polygon.is_within(self, meters: F64) -> Bool {
  every corner in @corners { corner.is_within(meters) }
}

pub fn Point.length(self) -> F64 { (@x * @x + @y * @y).sqrt() }
pub fn Point.mirrored(self) -> Point { Point { x: -@x, y: @y } }
pub fn Point.toward(self, other: Point, share: F64) -> Point { self + (other - self) * share }

// Turns the point clockwise about the origin, as a ship turns when it heels to the right.
pub fn Point.turned(self, degrees: F64) -> Point { rotation_by(degrees).of(self) }

pub fn rotation_by(degrees: F64) -> Rotation {
  (sine, cosine) = (degrees.to_radians().sin(), degrees.to_radians().cos())
  if not is_on_unit_circle(sine, cosine) { assumptions.sine_and_cosine_disagree() }
  Rotation { sine, cosine }
}

pub fn Rotation.of(self, point: Point) -> Point {
  claim if point.is_within(10.0) { result.is_within(20.0) }

  Point { x: point.x * @cosine + point.y * @sine, y: point.y * @cosine - point.x * @sine }
}

// Returns the same direction as an angle from -180 to 180.
pub fn wrapped(degrees: F64) -> F64 {
  if degrees.abs() <= 180.0 { degrees } else { (degrees + 180.0).floor_mod(360.0) - 180.0 }
}

pub fn rectangle(lower_left: Point, width: F64, height: F64) -> Polygon {
  claim result.corners.size == 4

  (left, bottom) = (lower_left.x, lower_left.y)
  (right, top) = (left + width, bottom + height)
  Polygon {
    corners: [
      lower_left,
      Point { x: right, y: bottom },
      Point { x: right, y: top },
      Point { x: left, y: top },
    ],
  }
}

pub fn Polygon.turned(self, degrees: F64) -> Polygon {
  claim result.corners.size == @corners.size
  claim if @is_within(10.0) { result.is_within(20.0) }
  claim if @is_within(10.0) and @corners.size <= 32 {
    (area_inside(result.corners) - area_inside(@corners)).abs() <= 1_000_000
  } by {
    strips.turning_keeps_area(@corners, result.corners, rotation_by(degrees))
  }

  rotation = rotation_by(degrees)
  Polygon { corners: @corners.map(corner => rotation.of(corner)) }
}

pub fn Polygon.moved(self, offset: Point) -> Polygon {
  Polygon { corners: @corners.map(corner => corner + offset) }
}

pub fn Polygon.sides(self) -> List<(Point, Point)> {
  claim result.size == @corners.size
  claim every i, side in result {
    identical(side, (@corners[i], @corners[(i + 1) % @corners.size]))
  }

  List.filled_by(@corners.size, i => (@corners[i], @corners[(i + 1) % @corners.size]))
}

pub fn cross(a: Point, b: Point) -> F64 { a.x * b.y - a.y * b.x }

// The area between the y axis and a side. A polygon rises on its right and falls on its left, so
// these add up to the area inside it.
pub fn strip(from: Point, to: Point) -> F64 { (from.x + to.x) * (to.y - from.y) / 2.0 }

pub fn Polygon.area(self) -> F64 { @sides().sum(((from, to)) => strip(from, to)) }

// The center of the area, which a polygon with no area hasn't got.
pub fn Polygon.centroid(self) -> Point? {
  claim (result is none) == (@area() <= 0.0)

  area = @area()
  if area <= 0.0 { return none }

  var sum = Point {}
  for (from, to) in @sides() { sum += (from + to) * cross(from, to) }
  sum / (6.0 * area)
}

// Where a side crosses a level.
pub fn crossing(low: Point, high: Point, level: F64) -> Point {
  claim identical(result.y, level)
  claim if low.is_within(20.0) and high.is_within(20.0) and low.y <= level < high.y {
    result.is_within(20.001)
      and ((result.x - low.x) * (high.y - low.y) - (high.x - low.x) * (level - low.y)).abs() <= 1e-9
  }

  share = (level - low.y) / (high.y - low.y)
  prove if low.is_within(20.0) and high.is_within(20.0) and low.y <= level < high.y {
    0.0 <= share <= 1.0 and (share * (high.y - low.y) - (level - low.y)).abs() <= 1e-12
  }

  Point { x: low.x + (high.x - low.x) * share, y: level }
}

// The part of the polygon that's at or under a height.
pub fn Polygon.below(self, level: F64) -> Polygon {
  proved require @is_within(20.0), level.abs() <= 20.0
  claim result.corners.size <= 2 * @corners.size and result.is_within(21.0)
  claim every corner in result.corners {
    corner.y == level or (corner.y < level and @corners.has(corner))
  }

  claim every corner in @corners {
    if corner.y <= level { result.corners.has(corner) }
  }

  claim area_inside(result.corners) == area_under(@sides(), level)

  var corners = List<Point>()
  sides = @sides()
  for at, (from, to) in sides {
    invariant corners.size <= 2 * at and every corner in corners { corner.is_within(21.0) }
    invariant if sides.size > 0 {
      strips.is_cut_so_far(
        corners,
        @corners[0],
        @corners[at % sides.size],
        level,
        area_under(sides[..at], level),
      )
    }

    if from.y <= level {
      corners.push(from)
      if to.y > level { corners.push(crossing(from, to, level)) }
    } else if to.y <= level {
      corners.push(crossing(to, from, level))
    }
  }

  Polygon { corners }
}
