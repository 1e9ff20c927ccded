import ./curve { curve_of }
import ./ship { Ship }
import ./stance { float }

fn is_flooding_at(degrees: Int, ship: Ship, vents: Vents) -> Bool {
  vents.are_flooding(ship.hull, float(ship, F64(degrees)) else panic("it sank"))
}

// It's half under, so its waterline always passes through its middle, 4 m above the keel.
const box = Ship { hull: Hull { deck_width: 100, bottom_width: 100, depth: 80 }, cargo: 840 }

test "a mouth that's exactly at the waterline is flooding, to either side" {
  side = each(-1, 1)

  // Each is as far out from the middle as it is above it.
  inset = each(5, 6, 7)
  vents = Vents { height: 10 - inset, inset }
  expect not is_flooding_at(44 * side, box, vents) and is_flooding_at(45 * side, box, vents)
}

test "to either side, a ship floods at its flooding angle and not before" (
  ship: Ship,
  vents: Vents,
) {
  curve = curve_of(ship) else return
  flooding = vents.flooding_angle(ship.hull, curve)
  for degrees in -flooding..=flooding {
    expect is_flooding_at(degrees, ship, vents) == (degrees.abs() == flooding)
  }

  expect 0 < deck_edge_angle(ship.hull, curve) <= flooding
}
