// How a ship floats at one angle of heel: its waterline, and the two forces on it.
must only panic explicitly

import ./assumptions
import ./geometry { Point, Polygon }
import ./hull { Hull, ship_length }
import ./ship { Ship }
import ./strips
import ./verdict { Heel, Verdict, toward_upright, verdict_for }
import ./waterline { Microns, Outline }

const sea_kilograms_per_cubic_meter = 1025

// The area of the section, in square microns, that displaces a tonne of seawater.
const area_per_tonne = waterline.square_meter * 1000 / (ship_length * sea_kilograms_per_cubic_meter)

// In millimeters. Both centers are within 20 m of the keel.
pub type Gap = Int where -40_000 <= it <= 40_000

// Positions are on the heeled ship, with its keel at the origin.
pub type Stance {
  pub readonly heel: Heel,
  pub readonly weight: Int,
  pub readonly displaced: Int,
  pub readonly level: Microns,
  pub readonly submerged: Polygon,
  pub readonly gravity: Point,
  pub readonly buoyancy: Point,
  // How far gravity acts to the right of buoyancy.
  pub readonly gap: Gap,
}
  claim @displaced == @weight and 0 < @weight <= 10_000
  claim (F64(@gap) - (@gravity.x - @buoyancy.x) * 1000.0).abs() <= 0.501
  claim if @gap > 0 { @gravity.x > @buoyancy.x }
  claim if @gap < 0 { @gravity.x < @buoyancy.x }

// To the nearest tonne, which is how the page shows it.
fn tonnes_displaced_by(area: Int) -> Int { (area + area_per_tonne / 2).floor_div(area_per_tonne) }

// What the hull displaces when all of it is under water.
pub fn capacity_of(hull: Hull) -> Int {
  claim (Outline(hull.section()).area() - result * area_per_tonne).abs() * 2 <= area_per_tonne
  claim never panics

  tonnes_displaced_by(Outline(hull.section()).area())
}

// However a hull is heeled, its area is the one that its capacity says. That goes for the polygon
// that's drawn, and for the outline that's searched. 40 m of seawater weighs 41 t for each square
// meter.
pub proof fn heeling_keeps_capacity(hull: Hull, heel: Heel) {
  require hull.section().turned(heel) returns _

  spec heeled = hull.section().turned(heel)
  claim (heeled.area() * 41.0 - F64(capacity_of(hull))).abs() <= 0.7
  claim (Outline(heeled).area() - capacity_of(hull) * area_per_tonne).abs() < area_per_tonne

  waterline.outline_has_the_area(hull.section())
  waterline.outline_has_the_area(heeled)
  strips.area_is_inside(heeled)
  weighs(heeled.area(), strips.area_inside(heeled.corners), capacity_of(hull))
}

// Returns none if the ship sinks. One with nothing to spare has its deck awash, and counts as sunk.
pub fn float(ship: Ship, heel: Heel) -> Stance? {
  claim (result is none) == (ship.weight() >= capacity_of(ship.hull))
  claim if result is some(stance) { stance.displaced == ship.weight() and stance.heel == heel }

  // The figure isn't just copied from the weight. It's what lies under the waterline that was
  // found.
  claim if result is some(stance) {
    heeled = Outline(ship.hull.section().turned(heel))
    (heeled.area_below(stance.level) - ship.weight() * area_per_tonne).abs() * 10 < area_per_tonne
  }

  // What's hatched is the part of the hull under that same line, and buoyancy acts at its center.
  claim if result is some(stance) {
    identical(stance.submerged, ship.hull.section().turned(heel).below(stance.sea_level()))
      and identical(stance.submerged.centroid(), some(stance.buoyancy))
  }

  // Measured as it's drawn, that part displaces the weight too.
  claim if result is some(stance) {
    (stance.submerged.area() * 41.0 - F64(ship.weight())).abs() <= 0.3
  }

  claim if result is some(stance) {
    identical(stance.gravity, ship.center_of_gravity(heel).turned(heel))
      and stance.weight == ship.weight()
  }

  // A ship is never said to sink if its heeled hull has room to displace a tonne more than it
  // weighs.
  claim if result is none and ship.hull.section().turned(heel) returns heeled {
    Outline(heeled).level_holding((ship.weight() + 1) * area_per_tonne) is none
  } by {
    heeling_keeps_capacity(ship.hull, heel)
  }

  claim terminates
  claim never panics except [
    assumptions.sine_and_cosine_disagree,
    assumptions.ballast_overflows,
    assumptions.weight_has_no_center,
    assumptions.center_is_out_of_reach,
  ]

  weight = ship.weight()
  if weight >= capacity_of(ship.hull) { return none }

  section = ship.hull.section().turned(heel)
  outline = Outline(section)
  proof heeling_keeps_capacity(ship.hull, heel)
  level = outline.level_holding(weight * area_per_tonne) else never
  displaced = tonnes_displaced_by(outline.area_below(level))
  submerged = section.below(waterline.meters(level))
  proof waterline.cut_has_the_area(section, level)
  proof strips.area_is_inside(submerged)
  proof weighs(submerged.area(), strips.area_inside(submerged.corners), weight)
  buoyancy = submerged.centroid() else never
  gravity = ship.center_of_gravity(heel).turned(heel)
  gap = gap_between(gravity.x, buoyancy.x)
  Stance { heel, weight, displaced, level, submerged, gravity, buoyancy, gap }
}

proof fn weighs(square_meters: F64, area: strips.Area, tonnes: Int) {
  require -3_000_000 <= tonnes <= 3_000_000
  require (square_meters * 1e12 - F64(area)).abs() <= 1e5

  spec miss = (area - tonnes * area_per_tonne).abs()
  claim if area > 1_000_000 { square_meters > 0.0 }
  claim if miss <= 7_000_000_000 { (square_meters * 41.0 - F64(tonnes)).abs() <= 0.3 }
  claim if miss <= 17_000_000_000 { (square_meters * 41.0 - F64(tonnes)).abs() <= 0.7 }
}

fn gap_between(gravity_x: F64, buoyancy_x: F64) -> Gap {
  claim if result > 0 { gravity_x > buoyancy_x }
  claim if result < 0 { gravity_x < buoyancy_x }
  claim (F64(result) - (gravity_x - buoyancy_x) * 1000.0).abs() <= 0.501

  if not (gravity_x.abs() <= 20.0 and buoyancy_x.abs() <= 20.0) {
    assumptions.center_is_out_of_reach()
  }

  ((gravity_x - buoyancy_x) * 1000.0).round().to_int() else never
}

pub fn Stance.sea_level(self) -> F64 { waterline.meters(@level) }

// In tonne-millimeters. It's positive when it turns the ship clockwise.
pub fn Stance.turning_force(self) -> Int {
  claim result == @displaced * @gap

  @weight * @gap
}

// The lever that naval architects call GZ, in millimeters. It's negative when it capsizes the ship.
pub fn Stance.righting_arm(self) -> Int {
  claim result.abs() == @gap.abs()

  toward_upright(@heel, @gap)
}

pub fn Stance.verdict(self) -> Verdict {
  claim (result == :righting)
    == ((@heel > 0.0 and @turning_force() < 0) or (@heel < 0.0 and @turning_force() > 0))
  claim (result == :balanced) == (@turning_force() == 0)
  claim (result == :righting) == (@righting_arm() > 0)
  claim (result == :capsizing) == (@righting_arm() < 0)

  // A ship is never said to be righting while its weight hangs on the low side of its buoyancy.
  claim if result == :righting and @heel >= 0.0 { @gravity.x < @buoyancy.x }
  claim if result == :righting and @heel <= 0.0 { @gravity.x > @buoyancy.x }

  // Nor is it called capsizing while its weight is on the high side, or balanced while there's a
  // gap that the page could show.
  claim if result == :capsizing and @heel > 0.0 { @gravity.x > @buoyancy.x }
  claim if result == :capsizing and @heel < 0.0 { @gravity.x < @buoyancy.x }
  claim if result == :balanced { (@gravity.x - @buoyancy.x).abs() < 0.001 }
  claim never panics

  verdict_for(@heel, @turning_force())
}

// The height of the metacenter above the center of gravity, in meters, which is GM in the books. It
// comes from the slope of the righting arm at upright, so it allows for loose water.
pub fn metacentric_height(ship: Ship) -> F64? {
  // The slope changes once the deck's edge is wet. A ship's last tonne can leave it 0.7 mm above
  // the sea, and this heel lowers it by no more than 0.14 mm.
  small_heel = 0.001
  stance = try float(ship, small_heel)
  (stance.buoyancy.x - stance.gravity.x) / small_heel.to_radians().sin()
}
