import ./verdict { WholeHeel }

// Its tank is 10 m wide, and stands 0.7 m above the keel.
const box = Hull { deck_width: 106, bottom_width: 106, depth: 70 }

fn center_of(tank: Tank, heel: F64) -> Point { tank.center(box, heel) else panic("it's empty") }

test "a tank of 10 by 2.5 by 40 m holds 1,000 tonnes" {
  expect [0, 33, 50, 100].map(percent_full => Tank { percent_full }.tonnes(box))
    == [0, 330, 500, 1000]
}

test "water runs to the low side, by less with each divider" (dividers: Dividers) {
  // While the surface meets both walls, the center moves by width² × tan(heel) / (12 × depth).
  width = 10.0 / F64(dividers + 1)
  expected = width * width * 10.0.to_radians().tan() / (12.0 * 1.25)
  expect center_of(Tank { dividers }, 10.0).x.is_near(expected, 1e-4)
}

test "on its side, a half-full tank has all of its water in the lower half" {
  expect (center_of(Tank {}, 90.0) - Point { x: 2.5, y: 1.95 }).length() < 1e-4
}

test "ice and a full tank don't shift" (heel: WholeHeel) {
  expect (center_of(Tank { is_frozen: true }, F64(heel)) - Point { y: 1.325 }).length() < 1e-4
  expect (center_of(Tank { percent_full: 100 }, F64(heel)) - Point { y: 1.95 }).length() < 1e-4
}

test "no water is lost or gained as it sloshes" (tank: Tank, hull: Hull, heel: WholeHeel) {
  volume = tank.pools(hull, F64(heel)).sum(pool => pool.area()) * 40.0
  expect volume.is_near(F64(tank.tonnes(hull)), 0.01)
}

test "the tank is inside the hull" (tank: Tank, hull: Hull) {
  for compartment in tank.compartments(hull) {
    for corner in compartment.corners { expect 2.0 * corner.x.abs() < hull.width_at(corner.y) }
  }
}
