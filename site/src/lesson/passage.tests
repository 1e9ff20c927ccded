// These check that the passages' own words are true of their ships.
import ../physics/curve { curve_of, outlook_of }
import ../physics/stance { float, metacentric_height }
import ./question { limit_of }

fn stiffness(ship: Ship) -> F64 { metacentric_height(ship) else panic("it sank") }

fn draft(ship: Ship) -> F64 { float(ship, 0.0)?.sea_level() else panic("it sank") }

fn divided(dividers: tank.Dividers) -> Ship { Ship { ..tanker, tank: Tank { dividers } } }

test "every question changes the limit, keeps the weight, and has a ship that stands upright" {
  for passage in Passage.all {
    question = passage.question() else continue
    expect (limit_of(question.after) - limit_of(question.before)).abs() >= 10
    expect question.after.weight() == question.before.weight()
    expect outlook_of(curve_of(question.after)) is :recovers_until(_)
  }
}

test "with its cargo on the floor, the coaster comes back from its side" {
  expect limit_of(Passage.cargo.first_ship()) > 90
}

test "the coaster lolls before its lift reaches the top" {
  expect outlook_of(curve_of(Ship { ..Passage.cargo.first_ship(), lift: 65 })) is :lolls(_, _, _)
}

test "three compartments lose a ninth of the stiffness, and four lose a sixteenth" {
  frozen = stiffness(Passage.tank.first_ship())
  loss = frozen - stiffness(divided(0))
  expect (frozen - stiffness(divided(2))).is_near(loss / 9.0, 1e-3)
  expect (frozen - stiffness(divided(3))).is_near(loss / 16.0, 1e-3)
}

test "the first divider does more than all the rest" {
  (open, one, five) = (divided(0), divided(1), divided(5))
  expect stiffness(one) - stiffness(open) > stiffness(five) - stiffness(one)
  expect limit_of(one) - limit_of(open) > limit_of(five) - limit_of(one)
}

test "a tank that's filled to the brim is as good as ice" {
  water = Ship { ..tanker, tank: Tank { percent_full: 100 } }
  ice = Ship { ..tanker, tank: Tank { percent_full: 100, is_frozen: true } }
  expect curve_of(water)?.arms() == curve_of(ice)?.arms()
  expect stiffness(water) > stiffness(divided(0))
}

test "filling the tank costs range, and sets the deck nearer the sea" {
  half = Passage.tank.first_ship()
  full = Ship { ..half, tank: Tank { percent_full: 100 } }
  expect (limit_of(half), limit_of(full)) == (62, 48)
  expect draft(full) > draft(half) + 0.8
}
