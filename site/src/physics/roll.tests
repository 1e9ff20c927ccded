import ./curve { curve_of, outlook_of }
import ./hull { Hull }
import ./stance { capacity_of, metacentric_height }

const coaster = Hull { deck_width: 130, bottom_width: 120, depth: 70, rise: 5, rounding: 20 }

// This one stops recovering at 76°.
const laden = Ship { hull: coaster, cargo: 900, lift: 30 }

fn run(edit roll: Roll, ship: Ship, seconds: Int) {
  for _ in 0..seconds * 20 { roll.advance(ship, 0.05) }
}

fn released(ship: Ship, heel: F64) -> Roll {
  var roll = Roll()
  roll.hold_at(heel)
  roll.let_go()
  run(edit roll, ship, 60)
  roll
}

test "a ship comes back from just inside its limit, and turns over from just outside it" {
  for side in [-1.0, 1.0] {
    (inside, outside) = (released(laden, 75.0 * side), released(laden, 76.0 * side))
    expect inside.is_still() and inside.heel.abs() < 0.1
    expect outside.is_still() and outside.heel.abs() > 179.9
  }
}

test "a top-heavy ship falls from upright by itself, and lolls" {
  top_heavy = Ship { hull: coaster, cargo: 900, lift: 64 }
  :lolls(lean, _, _) = outlook_of(curve_of(top_heavy)) else panic("it should loll")
  roll = released(top_heavy, 0.0)
  expect roll.is_still() and roll.heel.is_near(F64(lean), 0.6)
}

// This is the cargo passage's ship. Its arm rounds to 0 mm at 1°.
test "a ship that only just lolls doesn't stay upright" {
  ship = Ship { hull: coaster, cargo: 900, lift: 62 }
  expect outlook_of(curve_of(ship)) == :lolls(6, 42, :stops_short)
  expect released(ship, 0.0).heel.is_near(6.0, 1.5)
}

test "a ship that recovers from only one degree comes back from there" {
  hull = Hull { deck_width: 121, bottom_width: 142, depth: 61, rise: 8, rounding: 21 }
  ship = Ship { hull, cargo: 1720, lift: 47, ballast: 460 }
  expect outlook_of(curve_of(ship)) == :recovers_until(2)
  expect released(ship, 1.0).heel.abs() < 1.0
}

test "a ship that rights itself for less than a degree turns over, and doesn't rock forever" {
  hull = Hull { deck_width: 155, bottom_width: 95, depth: 74, rise: 25, rounding: 15 }
  ship = Ship { hull, cargo: 1740, lift: 61, ballast: 420 }
  expect outlook_of(curve_of(ship)) == :overturns
  roll = released(ship, 0.0)
  expect roll.is_still() and roll.heel.abs() > 179.0
}

test "a held ship stays where it's put, even when it changes" {
  var roll = Roll()
  roll.hold_at(200.0)
  roll.disturb()
  run(edit roll, laden, 10)
  expect roll.is_still() and roll.heel == -160.0
}

test "a hauled ship reaches its angle, waits, and is let go" {
  var roll = Roll()
  roll.haul_to(40.0)
  run(edit roll, laden, 1)
  expect roll.heel == 40.0
  run(edit roll, laden, 1)
  expect roll.motion is :rolling(_) and roll.heel < 40.0
}

test "a ship that's let go starts to turn the way that its verdict says" (ship: Ship, heel: Heel) {
  stance = float(ship, heel) else return
  var roll = Roll { heel }
  roll.let_go()
  roll.advance(ship, 0.01)
  match stance.verdict() {
    :righting => expect roll.heel.abs() < heel.abs()
    :capsizing => expect roll.heel.abs() > heel.abs()
    :balanced => expect roll.heel == heel
  }
}

test "a ship that's let go inside its limit never passes it" (ship: Ship) {
  :recovers_until(limit) = outlook_of(curve_of(ship)) else return
  var roll = Roll { heel: F64(limit - 1) }
  roll.let_go()
  for _ in 0..200 {
    roll.advance(ship, 0.05)
    expect roll.heel.abs() < F64(limit)
  }
}

// Few ships have a curve that's faint near upright. These are the ones most like this ship that do:
// with hardly any stiffness either way, or with hardly any reserve.
fn on_the_edge(ship: Ship) -> List<Ship> {
  room = capacity_of(ship.hull) - Ship { ..ship, cargo: 0 }.weight()
  var ships = List<Ship>()
  for cargo in [ship.cargo, room - 45, room - 20] {
    if not (0 <= cargo <= 3000 and cargo < room) { continue }

    lifts = List.filled_by(71, lift => Ship { ..ship, cargo, lift })
    by_stiffness =
      lifts.sorted_by(lifted => (metacentric_height(lifted) else panic("it sank")).abs())
    ships.extend(by_stiffness[..2])
    ships.push(lifts[ship.lift])
  }

  ships
}

// How far from upright the ship comes to rest. An arm of a millimeter can take many minutes.
pub fn rest_from(ship: Ship, degrees: Int) -> F64 {
  var roll = Roll { heel: F64(degrees) }
  roll.let_go()
  for _ in 0..1800 {
    run(edit roll, ship, 1)
    if roll.is_still() { return roll.heel.abs() }
  }

  panic("it's still moving after half an hour")
}

test "a ship that's left alone does what its outlook says, however faint its curve" (ship: Ship) {
  set_time_limit(120s)
  for faint in on_the_edge(ship) {
    curve = curve_of(faint) else panic("it sank")
    arms = curve.arms()
    first_righting = arms.find_where(arm => arm > 0) else 180
    match outlook_of(curve) {
      :sinks => panic("it has a curve")
      :overturns | :lolls(_, _, _) => {
        last_capsizing = arms[..first_righting].find_last_where(arm => arm < 0) else continue
        expect rest_from(faint, 0) > F64(last_capsizing)
      }
      :recovers_until(limit) => expect rest_from(faint, limit - 1) < F64(first_righting)
      :always_recovers => expect rest_from(faint, 180) < F64(first_righting)
    }
  }
}
