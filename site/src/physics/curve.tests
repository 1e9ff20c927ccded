import ./hull { Hull }
import ./tank { Tank }

const barge = Ship { hull: Hull { deck_width: 100, bottom_width: 100, depth: 80 }, cargo: 840 }

// The arms are positive in these spans of degrees, and negative elsewhere, but for the two ends.
fn arms_righting_in(spans: [(Int, Int)]) -> List<Int> {
  List.filled_by(181, degrees => {
    is_righting = spans.any(((from, to)) => from <= degrees < to)
    if degrees % 180 == 0 { 0 } else if is_righting { 5 } else { -5 }
  })
}

test "each shape of curve has its outlook" {
  expect outlook_for(arms_righting_in([(1, 64)])) == :recovers_until(64)
  expect outlook_for(arms_righting_in([(1, 180)])) == :always_recovers
  expect outlook_for(arms_righting_in([(12, 50)])) == :lolls(12, 50, :stops_short)
  expect outlook_for(arms_righting_in([])) == :overturns
}

test "only a ship that starts to recover, and then stops, has a limit" {
  for outlook in [Outlook.recovers_until(64), :lolls(12, 64, :stops_short)] {
    expect outlook.limit() == 64
    expect outlook.still_recovers_at(63) and not outlook.still_recovers_at(64)
  }

  for outlook in [Outlook.always_recovers, :lolls(12, none, :stops_short)] {
    expect outlook.limit() is none and outlook.still_recovers_at(180)
  }

  for outlook in [Outlook.sinks, :overturns] {
    expect outlook.limit() is none and not outlook.still_recovers_at(0)
  }
}

test "a loll has to begin before the ship is on its side" {
  expect outlook_for(arms_righting_in([(89, 180)])) == :lolls(89, none, :stops_short)
  expect outlook_for(arms_righting_in([(90, 180)])) == :overturns
}

test "a loll is given to the nearer degree" {
  var arms = arms_righting_in([(12, 50)])
  arms[11] = -1
  expect outlook_for(arms) == :lolls(11, 50, :stops_short)
}

test "a fall may go too far if the arms short of the limit add up to zero or less" {
  expect outlook_for(arms_righting_in([(12, 22)])) == :lolls(12, 22, :may_go_too_far)
  expect outlook_for(arms_righting_in([(12, 23)])) == :lolls(12, 23, :may_go_too_far)

  var arms = arms_righting_in([(12, 23)])
  arms[22] += 1
  expect outlook_for(arms) == :lolls(12, 23, :stops_short)
}

test "a fall can't go too far if there's no limit" {
  arms = arms_righting_in([(89, 180)]).map(arm => min(arm, 1))
  expect arms.sum() < 0 and outlook_for(arms) == :lolls(89, none, :stops_short)
}

test "a second hump doesn't count, since the ship can't get back from it" {
  expect outlook_for(arms_righting_in([(1, 20), (30, 70)])) == :recovers_until(20)
}

test "an arm that's too short to measure near upright isn't a loll" {
  var arms = arms_righting_in([(1, 64)])
  arms[1] = 0
  expect outlook_for(arms) == :recovers_until(64)
}

test "Balanced degrees end a recovery only if the ship is Capsizing next" {
  var arms = arms_righting_in([(1, 64)])
  for degrees in [20, 21, 62, 63] { arms[degrees] = 0 }
  expect outlook_for(arms) == :recovers_until(62)
  expect outlook_for(arms.map(arm => max(arm, 0))) == :always_recovers
}

test "a lolling ship that's never Capsizing again has no limit" {
  var arms = arms_righting_in([(12, 180)])
  for degrees in [40, 178, 179] { arms[degrees] = 0 }
  expect outlook_for(arms) == :lolls(12, none, :stops_short)
}

test "a box with its weight at half of its depth stops recovering on its side" {
  // The hull's center is at 4.4 m, so cargo of the same weight at 3.6 m brings the whole to 4 m.
  hull = Hull { deck_width: 140, bottom_width: 140, depth: 80 }
  expect outlook_of(curve_of(Ship { hull, cargo: 800, lift: 22 })) == :recovers_until(91)
  expect outlook_of(curve_of(Ship { hull, cargo: 800, lift: 23 })) == :recovers_until(90)
}

test "a ship that comes to rest nearly bottom up has overturned, and doesn't loll" {
  hull = Hull { deck_width: 112, bottom_width: 104, depth: 88, rise: 13, rounding: 1 }
  ship = Ship { hull, cargo: 1290, lift: 20, ballast: 200, tank: Tank { percent_full: 30 } }
  arms = curve_of(ship)?.arms() else panic("it sank")
  expect arms[1..160].all(arm => arm < 0) and arms[170] > 0
  expect outlook_of(curve_of(ship)) == :overturns
}

test "an overloaded ship has no curve" {
  expect outlook_of(curve_of(Ship { ..barge, cargo: 3000 })) == :sinks
}

test "lifting the cargo never lengthens a righting arm" (ship: Ship) {
  lifted = curve_of(ship) else return
  lowered = curve_of(Ship { ..ship, lift: 0 }) else panic("it weighs the same")
  (lifted_arms, lowered_arms) = (lifted.arms(), lowered.arms())
  for degrees in 0..=180 { expect lifted_arms[degrees] <= lowered_arms[degrees] }
}

test "buoyancy's trail runs from under the middle of the ship to its low side" {
  trail = curve_of(barge)?.buoyancy_trail(-90.0) else []
  expect trail.size == 91
  expect (trail[0] - Point { y: 2.0 }).length() < 1e-5
  expect (trail[90] - Point { x: -2.5, y: 4.0 }).length() < 1e-5
}
