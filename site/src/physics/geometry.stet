// Points and polygons in the plane of the cross section.

// Both are in meters. x grows to the right, and y grows upward.
pub data Point { x: F64 = 0.0, y: F64 = 0.0 }
pub Point is vector

// The corners run counterclockwise.
pub data Polygon { corners: List<Point> }

pub fn Point.length(self) -> F64 { @x.hypot(@y) }
pub fn Point.mirrored(self) -> Point { Point { x: -@x, y: @y } }
pub fn Point.toward(self, other: Point, share: F64) -> Point { self + (other - self) * share }

// Turns the point clockwise about the origin, as a ship turns when it heels to the right.
pub fn Point.turned(self, degrees: F64) -> Point {
  (sine, cosine) = (degrees.to_radians().sin(), degrees.to_radians().cos())
  Point { x: @x * cosine + @y * sine, y: @y * cosine - @x * sine }
}

// Returns the same direction as an angle from -180 to 180.
pub fn wrapped(degrees: F64) -> F64 {
  if degrees.abs() <= 180.0 { degrees } else { (degrees + 180.0).floor_mod(360.0) - 180.0 }
}

pub fn rectangle(lower_left: Point, width: F64, height: F64) -> Polygon {
  offsets = [Point {}, Point { x: width }, Point { x: width, y: height }, Point { y: height }]
  Polygon { corners: offsets.map(offset => lower_left + offset) }
}

pub fn Polygon.turned(self, degrees: F64) -> Polygon {
  Polygon { corners: @corners.map(corner => corner.turned(degrees)) }
}

pub fn Polygon.moved(self, offset: Point) -> Polygon {
  Polygon { corners: @corners.map(corner => corner + offset) }
}

pub fn Polygon.sides(self) -> List<(Point, Point)> {
  List.filled_by(@corners.size, i => (@corners[i], @corners[(i + 1) % @corners.size]))
}

fn cross(a: Point, b: Point) -> F64 { a.x * b.y - a.y * b.x }

pub fn Polygon.area(self) -> F64 { @sides().sum(((from, to)) => cross(from, to)) / 2.0 }

// The center of the area, which a polygon with no area hasn't got.
pub fn Polygon.centroid(self) -> Point? {
  area = @area()
  if area <= 0.0 { return none }

  var sum = Point {}
  for (from, to) in @sides() { sum += (from + to) * cross(from, to) }
  sum / (6.0 * area)
}

// The part of the polygon that's at or under a height.
pub fn Polygon.below(self, level: F64) -> Polygon {
  var corners = List<Point>()
  for (from, to) in @sides() {
    if from.y <= level { corners.push(from) }
    if (from.y <= level) != (to.y <= level) {
      corners.push(from.toward(to, (level - from.y) / (to.y - from.y)))
    }
  }

  Polygon { corners }
}
