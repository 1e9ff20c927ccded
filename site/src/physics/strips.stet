// What the proofs mean by a polygon's area, and the facts about it that they use. None of this
// runs.
//
// Areas here are in whole square microns, since those add up exactly, in any order.
import ./geometry { Point, Polygon, Rotation, crossing, cross, strip }

pub type Area = Int where -100_000_000_000_000_000 <= it <= 100_000_000_000_000_000

pub spec fn whole_strip(from: Point, to: Point) -> Int {
  claim -1_000_000_000_000_000 <= result <= 1_000_000_000_000_000
  claim if from.is_within(21.0) and to.is_within(21.0) {
    (F64(result) - strip(from, to) * 1e12).abs() <= 2.0 and if from.y == to.y { result == 0 }
  }

  (strip(from, to) * 1e12).to_int(low: -1_000_000_000_000_000, high: 1_000_000_000_000_000) else 0
}

// The strips between each of these points and the next.
pub spec fn area_along(path: [Point]) -> Int {
  claim result.abs() <= path.size * 1_000_000_000_000_000

  last = path.size - 1
  if last < 1 {
    0
  } else {
    area_along(path[..last]) + whole_strip(path[last - 1], path[last])
  }
}

pub spec fn area_inside(corners: [Point]) -> Int {
  last = corners.last() else return 0
  area_along(corners) + whole_strip(last, corners[0])
}

// The strip of just the part of a side that's at or under a level.
pub spec fn wet_strip(from: Point, to: Point, level: F64) -> Int {
  if from.y <= level {
    whole_strip(from, if to.y <= level { to } else { crossing(from, to, level) })
  } else if to.y <= level {
    whole_strip(crossing(to, from, level), to)
  } else {
    0
  }
}

pub spec fn area_under(sides: [(Point, Point)], level: F64) -> Int {
  sides.sum(((from, to)) => wet_strip(from, to, level))
}

// Whether `cut` is the polygon's wet corners up to but not including `next`, as far as area goes.
pub spec fn is_cut_so_far(cut: [Point], first: Point, next: Point, level: F64, area: Int) -> Bool {
  last = cut.last()
    else return area == 0 and (identical(next, first) or (first.y > level and next.y > level))
  (if first.y <= level { identical(cut[0], first) } else { cut[0].y == level })
    and if next.y <= level {
      area == area_along(cut) + whole_strip(last, next)
    } else {
      area == area_along(cut) and last.y == level
    }
}

pub proof fn area_is_inside(polygon: Polygon) {
  require polygon.corners.size <= 64, polygon.is_within(21.0)
  claim area_inside(polygon.corners).abs() <= 65_000_000_000_000_000
  claim (polygon.area() * 1e12 - F64(area_inside(polygon.corners))).abs() <= 1e5

  sides = polygon.sides()
  sides_go_around(polygon, polygon.corners.size)
  floats_add_up(sides)
  prove (polygon.area() * 1e12 - F64(area_inside(polygon.corners))).abs() <= F64(sides.size) * 1e3
}

pub proof fn sides_go_around(polygon: Polygon, count: Int) {
  require 0 <= count <= polygon.corners.size, polygon.sides() returns _
  claim polygon.sides()[..count].sum(((from, to)) => whole_strip(from, to))
    == if count < polygon.corners.size {
      area_along(polygon.corners[..=count])
    } else {
      area_inside(polygon.corners)
    }

  if count > 0 { sides_go_around(polygon, count - 1) }
}

proof fn floats_add_up(sides: [(Point, Point)]) {
  require sides.size <= 64,
    every side in sides { side.0.is_within(21.0) and side.1.is_within(21.0) }

  spec total = sides.sum(((from, to)) => strip(from, to))
  spec whole = sides.sum(((from, to)) => whole_strip(from, to))
  claim whole.abs() <= sides.size * 1_000_000_000_000_000
  claim total.abs() <= 1e5 and (total * 1e12 - F64(whole)).abs() <= F64(sides.size) * 1e3

  if sides.last() is some((from, to)) {
    earlier = sides[..sides.size - 1]
    floats_add_up(earlier)
    prove identical(total, earlier.sum(((a, b)) => strip(a, b)) + strip(from, to))
    one_more_adds_up(
      earlier.size,
      earlier.sum(((a, b)) => strip(a, b)),
      earlier.sum(((a, b)) => whole_strip(a, b)),
      strip(from, to),
      whole_strip(from, to),
    )
  }
}

proof fn one_more_adds_up(count: Int, total: F64, whole: Int, next: F64, whole_next: Int) {
  require 0 <= count < 64,
    -64_000_000_000_000_000 <= whole <= 64_000_000_000_000_000,
    -1_000_000_000_000_000 <= whole_next <= 1_000_000_000_000_000
  require total.abs() <= 1e5, next.abs() <= 1e3
  require (total * 1e12 - F64(whole)).abs() <= F64(count) * 1e3,
    (F64(whole_next) - next * 1e12).abs() <= 2.0
  claim (total + next).abs() <= 1e5
  claim ((total + next) * 1e12 - F64(whole + whole_next)).abs() <= F64(count + 1) * 1e3
}

pub proof fn turning_keeps_area(corners: [Point], turned: [Point], rotation: Rotation) {
  require corners.size == turned.size <= 32
  require every i, corner in corners {
    corner.is_within(10.0) and identical(turned[i], rotation.of(corner))
  }

  claim (area_inside(turned) - area_inside(corners)).abs() <= 1_000_000

  if corners.last() is some(last) {
    turning_a_path(corners, turned, rotation)
    turning_a_side(last, corners[0], rotation)
  }
}

// Turning a side does change its strip, but by an amount that depends only on its two ends. Around
// a polygon, those cancel.
spec fn gain_at(point: Point, rotation: Rotation) -> Int {
  whole_strip(Point {}, rotation.of(point)) - whole_strip(Point {}, point)
}

proof fn turning_a_path(path: [Point], turned: [Point], rotation: Rotation) {
  require path.size == turned.size > 0
  require every i, point in path {
    point.is_within(10.0) and identical(turned[i], rotation.of(point))
  }

  spec last = path.size - 1
  spec gain = gain_at(path[last], rotation) - gain_at(path[0], rotation)
  claim (area_along(turned) - area_along(path) - gain).abs() <= last * 10_000

  if last > 0 {
    turning_a_path(path[..last], turned[..last], rotation)
    turning_a_side(path[last - 1], path[last], rotation)
  }
}

proof fn turning_a_side(from: Point, to: Point, rotation: Rotation) {
  require from.is_within(10.0), to.is_within(10.0)

  spec gain = gain_at(to, rotation) - gain_at(from, rotation)
  claim (whole_strip(rotation.of(from), rotation.of(to)) - whole_strip(from, to) - gain).abs()
    <= 10_000

  (new_from, new_to) = (rotation.of(from), rotation.of(to))
  strip_has_a_triangle(from, to)
  strip_has_a_triangle(new_from, new_to)
  turning_keeps_triangle(from, to, rotation)
  rounded_alike(
    cross(from, to),
    triangle(from, to),
    cross(new_from, new_to),
    triangle(new_from, new_to),
  )
}

proof fn rounded_alike(one: F64, one_whole: Area, other: F64, other_whole: Area) {
  require one.abs() <= 1e3, other.abs() <= 1e3, (other - one).abs() <= 1e-9
  require (F64(one_whole) - one * 5e11).abs() <= 100.0,
    (F64(other_whole) - other * 5e11).abs() <= 100.0
  claim (other_whole - one_whole).abs() <= 10_000
}

// The area of the triangle between the origin and a side.
spec fn triangle(from: Point, to: Point) -> Int {
  whole_strip(Point {}, from) + whole_strip(from, to) - whole_strip(Point {}, to)
}

proof fn strip_has_a_triangle(from: Point, to: Point) {
  require from.is_within(20.0), to.is_within(20.0)
  claim (F64(triangle(from, to)) - cross(from, to) * 5e11).abs() <= 100.0

  origin = Point {}
  three_add_up(
    (strip(origin, from), strip(from, to), strip(origin, to)),
    (whole_strip(origin, from), whole_strip(from, to), whole_strip(origin, to)),
    cross(from, to),
  )
}

proof fn three_add_up(exact: (F64, F64, F64), whole: (Area, Area, Area), twice: F64) {
  require exact.0.abs() <= 1e3, exact.1.abs() <= 1e3, exact.2.abs() <= 1e3, twice.abs() <= 1e3
  require (exact.0 + exact.1 - exact.2 - twice / 2.0).abs() <= 1e-11
  require (F64(whole.0) - exact.0 * 1e12).abs() <= 2.0,
    (F64(whole.1) - exact.1 * 1e12).abs() <= 2.0,
    (F64(whole.2) - exact.2 * 1e12).abs() <= 2.0
  claim (F64(whole.0 + whole.1 - whole.2) - twice * 5e11).abs() <= 100.0
}

proof fn turning_keeps_triangle(from: Point, to: Point, rotation: Rotation) {
  require from.is_within(10.0), to.is_within(10.0)
  claim (cross(rotation.of(from), rotation.of(to)) - cross(from, to)).abs() <= 1e-9
}

pub proof fn rectangle_has_its_area(lower_left: Point, width: F64, height: F64) {
  require lower_left.is_within(10.0), 0.0 <= width <= 11.0 - lower_left.x, 0.0 <= height <= 10.0

  spec corners = geometry.rectangle(lower_left, width, height).corners
  claim (F64(area_inside(corners)) - width * height * 1e12).abs() <= 200.0

  (right, left) = (whole_strip(corners[1], corners[2]), whole_strip(corners[3], corners[0]))
  prove area_inside(corners) == right + left
  strips_make_a_rectangle(lower_left.x, lower_left.y, width, height)
  three_add_up(
    (strip(corners[1], corners[2]), strip(corners[3], corners[0]), 0.0),
    (right, left, 0),
    2.0 * width * height,
  )
}

proof fn strips_make_a_rectangle(x: F64, y: F64, width: F64, height: F64) {
  require x.abs() <= 10.0, y.abs() <= 10.0, 0.0 <= width <= 22.0, 0.0 <= height <= 10.0

  spec right = strip(Point { x: x + width, y }, Point { x: x + width, y: y + height })
  spec left = strip(Point { x, y: y + height }, Point { x, y })
  claim (right + left - width * height).abs() <= 5e-12
}
