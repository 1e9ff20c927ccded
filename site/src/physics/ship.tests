// Its tank is 10 m wide, and its inner bottom is 0.7 m above the keel.
const box = Hull { deck_width: 106, bottom_width: 106, depth: 80 }

test "the list has what's aboard, and leaves out what isn't" {
  laden = Ship { hull: box, cargo: 601, ballast: 70, tank: Tank { percent_full: 33 } }
  expect laden.items().map(item => "{item.part.label} {item.tonnes}")
    == ["Hull 800", "Ballast 70", "Tank 330", "Cargo 601"]
  expect laden.weight() == 1801

  empty = Ship { hull: box, cargo: 0, tank: Tank { percent_full: 0 } }
  expect empty.items() == [Item { part: :hull, tonnes: 800 }]
}

test "the center of gravity is the weighted mean of the items' centers" {
  ship = Ship { hull: box, cargo: 1200, lift: 10, ballast: 424, tank: Tank {} }
  moment = 800.0 * 4.4 + 424.0 * 0.0625 + 500.0 * 1.325 + 1200.0 * (0.7 + 2.5 + 1.0 + 1.0)
  expect (ship.center_of_gravity(0.0) - Point { y: moment / 2924.0 }).length() < 1e-5
}

test "lifting half of the weight by 4 m lifts the center by 2 m" {
  low = Ship { hull: box, cargo: 800 }
  rise = Ship { ..low, lift: 40 }.center_of_gravity(0.0) - low.center_of_gravity(0.0)
  expect rise.y.is_near(2.0, 1e-9)
}

test "the cargo fits on the floor, and the ballast fits under it" (ship: Ship) {
  expect ship.hull.width_at(ship.hull.floor()) >= cargo_width
  expect ship.ballast_section().corners.all(corner => corner.y <= ship.hull.floor())
}

test "the most ballast fits in the sharpest bottom, and the cargo stands above it" {
  hull = Hull { deck_width: 80, bottom_width: 80, depth: 50, rise: 25, rounding: 25 }
  expect hull.width_at(hull.floor()) >= cargo_width
  ballast = Ship { hull, cargo: 0, ballast: 800 }.ballast_section()
  expect ballast.corners.all(corner => corner.y <= hull.floor())
}
