fn turn(from: Point, to: Point) -> F64 {
  Drag { pointer: 1, pivot: Point {}, last: from }.turn_to(to)
}

test "a hand turns the ship by the angle that it sweeps" {
  expect turn(Point { y: 5.0 }, Point { x: 5.0, y: 5.0 }).is_near(45.0, 1e-9)
  expect turn(Point { y: 5.0 }, Point { x: -5.0 }).is_near(-90.0, 1e-9)
}

test "passing under the keel is a small turn, and not a whole circle" {
  expect turn(Point { x: 5.0, y: -5.0 }, Point { x: -5.0, y: -5.0 }).is_near(90.0, 1e-9)
}

test "a twitch across the pivot doesn't flip the ship" {
  expect turn(Point { x: -0.05 }, Point { x: 0.05 }).abs() < 4.0
}
