// These check what's said of a ship against what it then does.
import ../physics/curve { curve_of }
import ../physics/roll { rest_from }
import ../physics/ship { Ship }

test "an upturned ship is told that nothing turns it back exactly when it doesn't come back" (
  ship: Ship,
) {
  set_time_limit(120s)
  curve = curve_of(ship) else return
  for degrees in 171..=180 {
    stance = curve.stances[degrees]
    if stance.verdict() != :balanced { continue }

    comes_back = rest_from(ship, degrees) < F64(degrees)
    expect reason(stance, curve).contains("nothing turns it back") == not comes_back
  }
}
