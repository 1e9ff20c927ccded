// A tank of fresh water on the hull's inner bottom. It's as wide as the hull allows.
import ./geometry { Point, Polygon, rectangle }
import ./hull { Hull, in_meters, ship_length }
import ./strips { area_inside }
import ./waterline { Outline }

pub const height = 2.5
const wall_gap = 0.3

// Fresh water weighs a tonne per cubic meter, so this is 0.1 m by the height by the ship's length.
const tonnes_per_decimeter = 10

pub type Percent = Int where 0 <= it <= 100
pub type Dividers = Int where 0 <= it <= 5
type TankWidth = Int where 10 <= it <= 160

pub data Tank { percent_full: Percent = 50, dividers: Dividers = 0, is_frozen: Bool = false }

// In decimeters. A hull is convex, so a tank that fits at its top and bottom fits all the way up.
fn width_in(hull: Hull) -> TankWidth {
  claim never panics

  room = min(hull.width_at(hull.floor()), hull.width_at(hull.floor() + height)) - 2.0 * wall_gap
  (room * 10.0).round().to_int(low: 10, high: 160) else never
}

pub fn Tank.tonnes(self, hull: Hull) -> Int {
  claim 0 <= result <= 1600

  width_in(hull) * tonnes_per_decimeter * @percent_full / 100
}

// The spaces between the dividers, from left to right.
pub fn Tank.compartments(self, hull: Hull) -> List<Polygon> {
  claim result.size == @dividers + 1
  claim every compartment in result { holds_its_share(compartment, width_in(hull), @dividers) }

  width = width_in(hull)
  List.filled_by(@dividers + 1, i => compartment_at(i, @dividers, width, hull))
}

spec fn holds_its_share(compartment: Polygon, width: TankWidth, dividers: Dividers) -> Bool {
  compartment.corners.size == 4
    and compartment.is_within(10.0)
    and area_inside(compartment.corners) * (dividers + 1) >= width * 249_990_000_000
}

fn compartment_at(index: Dividers, dividers: Dividers, width: TankWidth, hull: Hull) -> Polygon {
  proved require index <= dividers
  claim holds_its_share(result, width, dividers)

  each_width = in_meters(width) / F64(dividers + 1)
  lower_left = Point { x: F64(index) * each_width - in_meters(width) / 2.0, y: hull.floor() }
  prove lower_left.x >= -8.1 and lower_left.x + each_width <= 8.1 by {
    cases dividers
    cases index
  }

  proof strips.rectangle_has_its_area(lower_left, each_width, height)
  proof share_is_enough(
    area_inside(rectangle(lower_left, each_width, height).corners),
    width,
    dividers,
  )
  rectangle(lower_left, each_width, height)
}

proof fn share_is_enough(area: strips.Area, width: TankWidth, dividers: Dividers) {
  require (F64(area) - in_meters(width) / F64(dividers + 1) * height * 1e12).abs() <= 200.0
  claim area * (dividers + 1) >= width * 249_990_000_000
}

// The water in each compartment, drawn on the upright ship. Its surface is level when the ship is
// at this heel, unless it's frozen.
pub fn Tank.pools(self, hull: Hull, heel: F64) -> List<Polygon> {
  compartments = @compartments(hull)
  if @percent_full == 0 { return [] }
  if @percent_full == 100 { return compartments }

  // The compartments are alike, so one pool gives the shape of them all.
  first = compartments[0]
  area = @tonnes(hull) * waterline.square_meter / (ship_length * compartments.size)
  pool = poured(first, area, if @is_frozen { 0.0 } else { heel })
  compartments.map(compartment => pool.moved(compartment.corners[0] - first.corners[0]))
}

fn poured(compartment: Polygon, area: Int, heel: F64) -> Polygon {
  proved require compartment.corners.size == 4, compartment.is_within(10.0)
  proved require 0 < area <= area_inside(compartment.corners) - 1_000_000_000

  heeled = compartment.turned(heel)
  proof waterline.outline_has_the_area(heeled)
  level = Outline(heeled).level_holding(area) else never
  heeled.below(waterline.meters(level)).turned(-heel)
}

// The center of all the water, on the upright ship. An empty tank has none.
pub fn Tank.center(self, hull: Hull, heel: F64) -> Point? {
  centers = @pools(hull, heel).filter_map(pool => pool.centroid())
  if centers.is_empty() { return none }

  var sum = Point {}
  for center in centers { sum += center }
  sum / F64(centers.size)
}
