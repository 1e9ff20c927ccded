import ../physics/hull { Hull }

fn turn(from: Point, to: Point) -> F64 { Turn { pivot: Point {}, last: from }.angle_to(to) }

test "a hand turns the ship by the angle that it sweeps" {
  expect turn(Point { y: 5.0 }, Point { x: 5.0, y: 5.0 }).is_near(45.0, 1e-9)
  expect turn(Point { y: 5.0 }, Point { x: -5.0 }).is_near(-90.0, 1e-9)
}

test "passing under the keel is a small turn, and not a whole circle" {
  expect turn(Point { x: 5.0, y: -5.0 }, Point { x: -5.0, y: -5.0 }).is_near(90.0, 1e-9)
}

test "a twitch across the pivot doesn't flip the ship" {
  expect turn(Point { x: -0.05 }, Point { x: 0.05 }).abs() < 4.0
}

fn pulled(handle: Handle, heel: F64, to: Point) -> List<(Setting, Int)> {
  ship = Ship { hull: Hull { deck_width: 120, bottom_width: 100, depth: 70 }, cargo: 900 }
  Pull { handle, start: Point {}, heel, ship }.settings_at(to)
}

test "pulling either deck edge outward widens the deck on both sides" {
  expect pulled(:starboard_deck, 0.0, Point { x: 1.0, y: 0.5 })
    == [(:depth, 75), (:deck_width, 140)]
  expect pulled(:port_deck, 0.0, Point { x: -1.0 }) == [(:depth, 70), (:deck_width, 140)]
}

test "on a ship that's lying to starboard, up is to the right" {
  expect pulled(:cargo, 90.0, Point { x: 2.0, y: 3.0 }) == [(:lift, 20)]
}

test "a corner stops at its limits" {
  expect pulled(:port_bilge, 0.0, Point { x: 50.0, y: 50.0 }) == [(:rise, 25), (:bottom_width, 80)]
}
