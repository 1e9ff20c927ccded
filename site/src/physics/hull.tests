test "a box's section is its width times its depth" {
  expect Hull { deck_width: 120, bottom_width: 120, depth: 70 }.section().area() == 84.0
}

test "a flared hull with a rising bottom is a trapezoid on a triangle" {
  flared = Hull { deck_width: 140, bottom_width: 100, depth: 60, rise: 20 }
  expect flared.section().area() == 12.0 * 4.0 + 10.0 * 2.0 / 2.0
  expect [1.0, 2.0, 4.0, 7.0].map(height => flared.width_at(height)) == [5.0, 10.0, 12.0, 0.0]
}

test "rounding a square bilge cuts off a sixth of the square on it" {
  rounded = Hull { deck_width: 120, bottom_width: 120, depth: 70, rounding: 20 }
  expect rounded.section().area().is_near(84.0 - 2.0 * 4.0 / 6.0, 0.05)
}

test "every hull is convex, and the same on both sides" (hull: Hull) {
  section = hull.section()
  for (from, to) in section.sides() {
    expect section.corners.has(from.mirrored())
    for corner in section.corners {
      expect Polygon { corners: [from, to, corner] }.area() >= -1e-9
    }
  }
}
