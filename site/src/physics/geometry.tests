const triangle = Polygon { corners: [Point {}, Point { x: 6.0 }, Point { y: 3.0 }] }

fn is_at(point: Point?, x: F64, y: F64) -> Bool {
  point is some(found) and (found - Point { x, y }).length() < 1e-9
}

test "a triangle's center is a third of the way from each leg" {
  expect triangle.area() == 9.0
  expect is_at(triangle.centroid(), 2.0, 1.0)
}

test "a level cuts a triangle down to a trapezoid" {
  part = triangle.below(1.5)
  expect part.area() == 6.75
  expect is_at(part.centroid(), 7.0 / 3.0, 2.0 / 3.0)
}

test "a level above a polygon leaves all of it, and one below leaves nothing" {
  expect triangle.below(4.0) == triangle
  expect triangle.below(-1.0).centroid() is none
}

test "a quarter turn lays the mast over to the right" {
  expect is_at(Point { y: 5.0 }.turned(90.0), 5.0, 0.0)
  expect is_at(Point { x: 5.0 }.turned(90.0), 0.0, -5.0)
}

expect wrapped(190.0) == -170.0 and wrapped(-190.0) == 170.0 and wrapped(180.0) == 180.0

// A tank's water is drawn a little past 180°, when it slops.
test "a turn keeps a point's distance from the keel, at every hundredth of a degree" {
  for hundredths in -20_000..=20_000 {
    expect Point { x: 3.0, y: 4.0 }.turned(F64(hundredths) / 100.0).length().is_near(5.0, 1e-13)
  }
}
