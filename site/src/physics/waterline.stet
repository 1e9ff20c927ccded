// Finds the level at which an outline holds a given area. That's the sea's level on a hull, and the
// surface of the water in a tank.
//
// The search counts in whole microns, so that its error can be proved to be small for any outline.
import ./geometry { Point, Polygon }
import ./rounding { RoundedSide, rounds_to, side_error }
import ./strips { area_inside, area_under, wet_strip }

const microns_per_meter = 1_000_000
pub const square_meter = microns_per_meter * microns_per_meter

// No part of a hull is 20 m from its keel, and no outline has more than 32 sides.
const reach = 20 * microns_per_meter
const most_edges = 32

// Raising the level by a micron changes one edge's share of the area by no more than this.
const edge_step = 3 * reach + 1

// The most by which the search can miss, which is about 0.002 square meters.
pub const tolerance = most_edges * edge_step

pub type Microns = Int where -reach <= it <= reach

// A side that isn't level, with its lower end first.
type Edge { low_x: Microns, low_y: Microns, high_x: Microns, high_y: Microns, is_rising: Bool }
  where low_y < high_y

pub type Outline { edges: List<Edge> } where edges.size <= most_edges

pub fn meters(length: Microns) -> F64 {
  claim rounds_to(result, length)

  F64(length) / F64(microns_per_meter)
}

fn microns(length: F64) -> Microns {
  proved require length.abs() <= 20.0
  claim rounds_to(length, result)
  claim never panics

  scaled = (length * F64(microns_per_meter)).round()
  scaled.to_int(low: -reach, high: reach) else panic("the outline is too large")
}

fn edge_between(from: Point, to: Point) -> Edge? {
  proved require from.is_within(20.0), to.is_within(20.0)
  claim never panics

  is_rising = from.y < to.y
  (low, high) = if is_rising { (from, to) } else { (to, from) }
  (low_y, high_y) = (microns(low.y), microns(high.y))
  if low_y >= high_y { return none }
  Edge { low_x: microns(low.x), low_y, high_x: microns(high.x), high_y, is_rising }
}

pub spec fn fits(polygon: Polygon) -> Bool {
  polygon.corners.size <= most_edges and polygon.is_within(20.0)
}

pub fn Outline.new(polygon: Polygon) -> Outline {
  proved require fits(polygon)
  claim result.edges == polygon.sides().filter_map(((from, to)) => edge_between(from, to))
  claim never panics

  Outline { edges: polygon.sides().filter_map(((from, to)) => edge_between(from, to)) }
}

// The area between the y axis and the part of this edge that's under the level. An outline rises on
// its right and falls on its left, so these add up to the area inside it.
fn Edge.area_below(self, level: Microns) -> Int {
  claim result.abs() <= 2 * reach * reach

  top = level.clamp(@low_y, @high_y)
  area = (@low_x + @x_at(top)) * (top - @low_y) / 2
  if @is_rising { area } else { -area }
}

fn Edge.x_at(self, y: Microns) -> Microns {
  require @low_y <= y <= @high_y

  @low_x + (@high_x - @low_x) * (y - @low_y) / (@high_y - @low_y)
}

// This and every other area here is in square microns.
pub fn Outline.area_below(self, level: Microns) -> Int {
  claim result == @edges.sum(edge => edge.area_below(level))
  claim never panics

  var total = 0
  for at, edge in @edges {
    invariant total.abs() <= at * 2 * reach * reach

    total += edge.area_below(level)
  }

  total
}

pub fn Outline.area(self) -> Int { @area_below(reach) }

// Returns none if the whole outline is too small to hold the area.
pub fn Outline.level_holding(self, area: Int) -> Microns? {
  require area > 0
  claim (result is none) == (@area() < area)
  claim if result is some(level) { area <= @area_below(level) <= area + tolerance }

  if @area() < area { return none }

  var too_low: Microns = -reach, enough: Microns = reach
  while enough - too_low > 1 {
    invariant too_low < enough and @area_below(too_low) < area <= @area_below(enough)

    middle = too_low + (enough - too_low) / 2
    if @area_below(middle) < area { too_low = middle } else { enough = middle }
  }

  proof area_has_no_jumps(@edges, too_low, enough)
  enough
}

proof fn area_has_no_jumps(edges: [Edge], level: Microns, next: Microns) {
  require next == level + 1
  claim edges.sum(edge => edge.area_below(next))
    <= edges.sum(edge => edge.area_below(level)) + edges.size * edge_step

  if edges.size > 0 {
    edge_has_no_jumps(edges[edges.size - 1], level, next)
    area_has_no_jumps(edges[..edges.size - 1], level, next)
  }
}

proof fn edge_has_no_jumps(edge: Edge, level: Microns, next: Microns) {
  require next == level + 1
  claim edge.area_below(next) <= edge.area_below(level) + edge_step

  if edge.low_y <= level < edge.high_y {
    height = edge.high_y - edge.low_y
    wet_height = level - edge.low_y
    (x, next_x) = (edge.x_at(level), edge.x_at(next))

    // A shallow edge moves far sideways in one micron, but then it has little height to widen.
    prove (next_x - x).abs() * height <= (edge.high_x - edge.low_x).abs() + height
    prove ((next_x - x) * wet_height).abs() <= 4 * reach
  }
}

// The search rounds each corner to a micron, but the part that's drawn is cut from the polygon
// itself. The rest of this file shows that the two have nearly the same area.

pub proof fn cut_has_the_area(polygon: Polygon, level: Microns) {
  require fits(polygon)

  spec cut = polygon.below(meters(level))
  claim (area_inside(cut.corners) - Outline(polygon).area_below(level)).abs()
    <= polygon.corners.size * side_error

  sides_agree(polygon.sides(), level)
}

pub proof fn outline_has_the_area(polygon: Polygon) {
  require fits(polygon)
  claim (area_inside(polygon.corners) - Outline(polygon).area()).abs()
    <= polygon.corners.size * side_error

  sides = polygon.sides()
  sides_agree(sides, reach)
  strips.sides_go_around(polygon, sides.size)
  prove meters(reach) == 20.0
  prove area_under(sides, meters(reach)) == sides.sum(((from, to)) => strips.whole_strip(from, to))
}

proof fn sides_agree(sides: [(Point, Point)], level: Microns) {
  require every side in sides { side.0.is_within(20.0) and side.1.is_within(20.0) }

  spec edges = sides.filter_map(((from, to)) => edge_between(from, to))
  claim (area_under(sides, meters(level)) - edges.sum(edge => edge.area_below(level))).abs()
    <= sides.size * side_error

  if sides.last() is some((from, to)) {
    sides_agree(sides[..sides.size - 1], level)
    side_agrees(from, to, level)
  }
}

proof fn side_agrees(from: Point, to: Point, level: Microns) {
  require from.is_within(20.0), to.is_within(20.0)
  claim (
    wet_strip(from, to, meters(level)) - (edge_between(from, to)?.area_below(level) else 0)
  ).abs() <= side_error

  (low, high) = if from.y < to.y { (from, to) } else { (to, from) }
  rounded = RoundedSide {
    low_x: microns(low.x),
    low_y: microns(low.y),
    high_x: microns(high.x),
    high_y: microns(high.y),
  }

  if edge_between(from, to) is some(edge) {
    top = level.clamp(edge.low_y, edge.high_y)
    rounding.wet_strip_rounds(low, high, meters(level), rounded, level, edge.x_at(top) - edge.low_x)
  } else {
    rounding.wet_strip_rounds(low, high, meters(level), rounded, level, 0)
  }
}
