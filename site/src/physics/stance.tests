import ./tank { Tank }
import ./verdict { WholeHeel }

// This weighs 1,640 t, which is 40 square meters of seawater, so it floats 4 m deep.
const box = Hull { deck_width: 100, bottom_width: 100, depth: 80 }
const barge = Ship { hull: box, cargo: 840 }
const barge_gravity = (800.0 * 4.4 + 840.0 * 1.4) / 1640.0

fn stance_of(ship: Ship, heel: Heel) -> Stance { float(ship, heel) else panic("it sank") }

test "an upright barge floats at its draft, with buoyancy halfway down" {
  stance = stance_of(barge, 0.0)
  expect stance.sea_level().is_near(4.0, 1e-5)
  expect (stance.buoyancy - Point { y: 2.0 }).length() < 1e-5
  expect (stance.displaced, stance.gap, stance.verdict()) == (1640, 0, :balanced)
}

test "until its deck is wet, a barge follows the wall-sided formula" (degrees: WholeHeel) {
  heel = F64(degrees % 39)
  angle = heel.abs().to_radians()
  radius = 10.0 * 10.0 / (12.0 * 4.0)
  arm = angle.sin() * (2.0 + radius - barge_gravity + radius * angle.tan().powi(2) / 2.0)
  expect F64(stance_of(barge, heel).righting_arm()).is_near(arm * 1000.0, 0.51)
}

test "on its side, a barge's arm is from its center of gravity to half of its depth" {
  expect stance_of(barge, 90.0).righting_arm() == 1137
  expect stance_of(barge, 90.0).turning_force() == -1137 * 1640
  expect stance_of(Ship { ..barge, lift: 50 }, 90.0).righting_arm() == -1424
}

test "GM is KB + BM - KG" {
  expected = 2.0 + 100.0 / 48.0 - barge_gravity
  expect (metacentric_height(barge) else 0.0).is_near(expected, 1e-4)
}

// Its deck is 2.4 mm above the sea.
test "a barge with a tonne in reserve has the GM of the upright ship" {
  draft = 3279.0 / 41.0 / 10.0
  gravity = (800.0 * 4.4 + 2479.0 * (0.7 + 2479.0 / 1200.0)) / 3279.0
  expected = draft / 2.0 + 100.0 / (12.0 * draft) - gravity
  expect (metacentric_height(Ship { ..barge, cargo: 2479 }) else 0.0).is_near(expected, 1e-4)
}

// KB + BM - KG, less the free surface correction. It never heels the ship.
fn stiffness_by_formula(ship: Ship) -> F64 {
  (upright, weight) = (stance_of(ship, 0.0), F64(ship.weight()))
  radius = ship.hull.width_at(upright.sea_level()).powi(3) / 12.0 / (weight / 41.0)
  var correction = 0.0
  if ship.tank is some(tank) and not tank.is_frozen and 0 < tank.percent_full < 100 {
    for compartment in tank.compartments(ship.hull) {
      correction += 40.0 * (compartment.area() / 2.5).powi(3) / 12.0 / weight
    }
  }

  upright.buoyancy.y + radius - upright.gravity.y - correction
}

test "any ship's GM is the textbook's, down to its last tonne in reserve" (ship: Ship) {
  room = capacity_of(ship.hull) - Ship { ..ship, cargo: 0 }.weight()
  for cargo in [ship.cargo, room - 10, room - 3, room - 1] {
    if not (0 <= cargo <= 3000 and cargo < room) { continue }

    laden = Ship { ..ship, cargo }
    stiffness = metacentric_height(laden) else panic("it sank")
    expect stiffness.is_near(stiffness_by_formula(laden), 1e-3)
  }
}

test "loose water takes the free surface correction off GM" (dividers: tank.Dividers) {
  ice = Ship { ..barge, tank: Tank { is_frozen: true } }
  water = Ship { ..barge, tank: Tank { dividers } }
  correction = 40.0 * 9.4.powi(3) / 12.0 / 2110.0 / F64(dividers + 1).powi(2)
  loss = (metacentric_height(ice) else 0.0) - (metacentric_height(water) else 0.0)
  expect loss.is_near(correction, 1e-3)
}

test "a barge floats with a tonne to spare at every angle, and sinks without it" {
  expect capacity_of(box) == 3280
  for degrees in -180..=180 {
    expect stance_of(Ship { ..barge, cargo: 2479 }, F64(degrees)).displaced == 3279
    expect float(Ship { ..barge, cargo: 2480 }, F64(degrees)) is none
  }
}

// This goes by the sliders alone. The hull is a trapezoid on a triangle, less a corner at each
// bilge.
fn area_by_formula(hull: Hull) -> F64 {
  (deck, bottom) = (F64(hull.deck_width) / 20.0, F64(hull.bottom_width) / 20.0)
  (rise, side) = (F64(hull.rise) / 10.0, F64(hull.depth - hull.rise) / 10.0)
  bend = side.atan2(deck - bottom) - rise.atan2(bottom)
  corner = (F64(hull.rounding) / 10.0).powi(2) * bend.sin() / 2.0

  // A parabola keeps two thirds of its corner, and 8 chords of it lose a 64th of that.
  (deck + bottom) * side + bottom * rise - 2.0 * corner * (1.0 - 2.0 / 3.0 * 63.0 / 64.0)
}

test "a hull's capacity is what its measurements say, to the nearest tonne" (hull: Hull) {
  expect hull.section().area().is_near(area_by_formula(hull), 1e-9)
  expect F64(capacity_of(hull)).is_near(area_by_formula(hull) * 40.0 * 1.025, 0.502)
}

test "any hull floats with its last tonne to spare" (hull: Hull, heel: Heel) {
  cargo = min(capacity_of(hull) - 801, 3000)
  expect float(Ship { hull, cargo }, heel) is not none
}

test "the submerged part, as it's drawn, displaces the ship's weight" (ship: Ship, heel: Heel) {
  stance = float(ship, heel) else return
  expect (stance.submerged.area() * 40.0 * 1.025).is_near(F64(ship.weight()), 0.01)
}

test "a ship rights itself as strongly from the left as from the right" (ship: Ship, heel: Heel) {
  right = float(ship, heel) else return
  expect (right.righting_arm() - stance_of(ship, -heel).righting_arm()).abs() <= 1
}

test "every ship is balanced when it's upright, and when it's upside down" (ship: Ship) {
  if float(ship, 0.0) is none { return }
  expect [-180.0, 0.0, 180.0].all(heel => stance_of(ship, heel).verdict() == :balanced)
}

// This knows nothing of centroids. It adds up the sea's pressure on short pieces of the plating,
// and returns the lift in tonnes and where it acts.
fn lift_from_pressure(section: Polygon, sea_level: F64) -> (F64, F64) {
  pieces = 400
  var lift = 0.0, moment = 0.0
  for (from, to) in section.sides() {
    step = (to - from) / F64(pieces)
    for piece in 0..pieces {
      middle = from + step * (F64(piece) + 0.5)
      pressure = max(sea_level - middle.y, 0.0) * 1.025 * 40.0
      lift += pressure * step.x
      moment += pressure * (middle.x * step.x + middle.y * step.y)
    }
  }

  (lift, moment / lift)
}

test "buoyancy agrees with the sea's pressure on the plating" (ship: Ship, degrees: WholeHeel) {
  stance = float(ship, F64(degrees)) else return
  (lift, x) = lift_from_pressure(ship.hull.section().turned(F64(degrees)), stance.sea_level())
  expect lift.is_near(F64(ship.weight()), 0.1)
  expect x.is_near(stance.buoyancy.x, 0.001)
}

// The work of heeling a ship all goes into lifting G away from B. That's so only if each is truly
// the center of its area, and if the sea and any loose water have both found their level.
test "the work done against the righting arm is stored as height" (ship: Ship, from: WholeHeel) {
  (first, step) = (F64(from.abs() % 170), 0.02)
  if float(ship, first) is none { return }

  var work = 0.0
  for i in 0..500 {
    arm = stance_of(ship, first + (F64(i) + 0.5) * step).righting_arm()
    work += F64(arm) / 1000.0 * step.to_radians()
  }

  (before, after) = (stance_of(ship, first), stance_of(ship, first + 10.0))
  expect work.is_near(
    (after.gravity - after.buoyancy).y - (before.gravity - before.buoyancy).y,
    1e-4,
  )
}
