// These check what's said of a ship against what it then does.
import ../physics/curve { curve_of, outlook_of }
import ../physics/roll { Roll, rest_from }
import ../physics/ship { Ship }

test "an upturned ship is told that nothing turns it back exactly when it doesn't come back" (
  ship: Ship,
) {
  set_time_limit(120s)
  curve = curve_of(ship) else return
  for degrees in 171..=180 {
    stance = curve.stances[degrees]
    if stance.verdict() != :balanced { continue }

    comes_back = rest_from(ship, degrees) < F64(degrees)
    expect reason(stance, curve).contains("nothing turns it back") == not comes_back
  }
}

fn is_warned_of(ship: Ship) -> Bool {
  known = outlook_of(curve_of(ship))
  known is :sinks | :overturns or outlook(known, none).contains("may carry it too far")
}

// The closest calls are the highest lifts that draw no warning.
test "a ship that lolls with no caution never falls as far as its limit" (ship: Ship) {
  set_time_limit(120s)
  lifts = List.filled_by(71, lift => Ship { ..ship, lift })
  unwarned = lifts.partition_point(lifted => not is_warned_of(lifted))
  for lifted in lifts[max(unwarned - 2, 0)..unwarned] {
    :lolls(_, some(limit), _) = outlook_of(curve_of(lifted)) else continue
    if is_warned_of(lifted) { continue }

    var roll = Roll()
    while not roll.is_still() {
      roll.advance(lifted, 0.05)
      expect roll.heel.abs() < F64(limit)
    }
  }
}

test "GM is explained last, from the first value that reads as 0.01 m" {
  falling = Outlook.lolls(43, 52, :may_go_too_far)
  expect meters(0.005) == "0.01 m" and meters(0.004999) == "0.00 m"
  expect outlook(falling, 0.005).ends_with(
    "may carry it too far. Its GM is positive, but GM speaks only for the smallest heels."
  )
  for gm in [0.004999, 0.0, -0.005] {
    expect outlook(falling, gm).ends_with("may carry it too far.")
  }
}

test "the vents come last, unless the ship stops recovering by the time that they flood" {
  expect outlook(:recovers_until(39), 1.0, flooding: 38).ends_with("39°. Its vents flood at 38°.")
  expect outlook(:recovers_until(38), 1.0, flooding: 38).ends_with("short of 38°.")
  expect outlook(:lolls(20, none, :stops_short), 0.01, flooding: 9)
    .ends_with("smallest heels. Its vents flood at 9°.")
  expect outlook(:overturns, -1.0, flooding: 1) == "This ship can’t stay upright at all."
}
