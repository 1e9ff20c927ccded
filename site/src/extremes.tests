// The physics panics if a ship breaks one of its assumptions, such as that a tank fits in its hull.
// A ship is likeliest to do that with its sliders at their ends, or when it's barely afloat.
import ./lesson/setting { Setting }
import ./physics/curve { curve_of }
import ./physics/hull { Hull }
import ./physics/ship { Ship }
import ./physics/stance { capacity_of, float }
import ./physics/survey { passes, survey_of }
import ./physics/tank { Tank }
import ./physics/vents { Vents }

const hull_settings: List<Setting> = [:deck_width, :bottom_width, :depth, :rise, :rounding]

// Upright, on its side and upside down, a hull has sides that are level, and near them it has sides
// that are almost so.
const awkward_heels = [-180.0, -90.0, -37.0, -1e-9, 0.0, 1e-5, 0.1, 45.0, 89.99999, 179.99999]

// Each of the ships, with each choice of an end for every one of these sliders.
fn at_ends_of(settings: [Setting], take ships: List<Ship>) -> List<Ship> {
  for setting in settings {
    ships = ships.flat_map(ship => [
      with_setting(ship, setting, setting.least),
      with_setting(ship, setting, setting.most),
    ])
  }

  ships
}

fn with_setting(take ship: Ship, setting: Setting, value: Int) -> Ship {
  var no_vents: Vents? = none
  setting.adjust(edit ship, edit no_vents, value)
  ship
}

// The tanks that are a notch from empty or full are the ones with the least water or air to place.
fn extreme_ships() -> List<Ship> {
  plain = Ship { hull: Hull { deck_width: 100, bottom_width: 100, depth: 70 }, cargo: 0 }
  notch = Setting.fill.step
  var tanks: List<Ship> = [Ship { ..plain, tank: Tank { percent_full: notch, is_frozen: true } }]
  for percent_full in [0, notch, 100 - notch, 100] {
    tanks.push(Ship { ..plain, tank: Tank { percent_full } })
  }

  at_ends_of(hull_settings + [:lift, :ballast], [plain] + at_ends_of([:dividers], tanks))
}

fn expect_afloat(ship: Ship) {
  for heel in awkward_heels {
    stance = float(ship, heel) else panic("it sank at {heel}°")
    expect (stance.submerged.area() * 40.0 * 1.025).is_near(F64(ship.weight()), 0.01)
    if heel.abs() == 180.0 or heel == 0.0 { expect stance.verdict() == :balanced }
  }
}

fn expect_sunk(ship: Ship) {
  for heel in awkward_heels { expect float(ship, heel) is none }
}

test "with every slider at one end or the other, a ship floats or sinks" {
  var afloat = 0, sunk = 0
  for ship in at_ends_of([:cargo], extreme_ships()) {
    if F64(ship.weight()) < ship.hull.section().area() * 40.0 * 1.025 - 0.5 {
      expect_afloat(ship)
      afloat += 1
    } else {
      expect_sunk(ship)
      sunk += 1
    }
  }

  expect afloat > 1000 and sunk > 1000
}

test "with the other sliders at their ends, a ship floats with a tonne or two in reserve" {
  var tried = 0
  for empty in extreme_ships() {
    room = capacity_of(empty.hull) - empty.weight()
    if not (2 <= room <= Setting.cargo.most) { continue }

    expect_afloat(with_setting(empty, :cargo, room - 2))
    expect_afloat(with_setting(empty, :cargo, room - 1))
    expect_sunk(with_setting(empty, :cargo, room))
    tried += 1
  }

  expect tried > 500
}

test "a single tonne of cargo or ballast has a center, in every extreme hull" {
  lightest = Ship { hull: Hull { deck_width: 100, bottom_width: 100, depth: 70 }, cargo: 1 }
  tank = Tank { percent_full: 1, dividers: 5 }
  for ship in at_ends_of(hull_settings + [:lift], [Ship { ..lightest, ballast: 1, tank }]) {
    expect_afloat(ship)
  }
}

// The curve is traced only to starboard, and its outlook is given for both sides.
test "an extreme ship that's barely afloat has the same curve to port" {
  var tried = 0
  for i, empty in extreme_ships() {
    cargo = capacity_of(empty.hull) - empty.weight() - 1
    if i % 7 != 0 or not (0 <= cargo <= Setting.cargo.most) { continue }

    ship = with_setting(empty, :cargo, cargo)
    for degrees, arm in curve_of(ship)?.arms() else panic("it sank") {
      expect (float(ship, -F64(degrees))?.righting_arm() else panic("it sank")) - arm is -1..=1
    }

    tried += 1
  }

  expect tried > 70
}

test "an extreme ship can be surveyed with its vents at their ends, empty or barely afloat" {
  set_time_limit(120s)
  ends = [(3, 5), (3, 35), (25, 5), (25, 35)].map(((height, inset)) => Vents { height, inset })
  var passed = 0, failed = 0
  for i, empty in extreme_ships() {
    room = capacity_of(empty.hull) - empty.weight()
    if i % 7 != 0 or room < 1 { continue }

    for ship in [empty, with_setting(empty, :cargo, room - 1)] {
      curve = curve_of(ship)
      for vents in ends {
        found = survey_of(ship, vents, curve) else panic("it sank")
        expect found.freeboard >= 0 and 0 < found.deck_edge_angle <= found.flooding_angle < 180
        if passes(found) { passed += 1 } else { failed += 1 }
      }
    }
  }

  expect passed > 100 and failed > 100
}
