import ./geometry { rectangle }
import ./verdict { WholeHeel }

type SquareMeters = Int where 1 <= it <= 59

const box = rectangle(Point { x: -5.0 }, 10.0, 6.0)

test "a box that's 10 m wide holds 25 square meters at 2.5 m" {
  expect Outline(box).level_holding(25 * square_meter) == 2_500_000
}

test "a vee holds a quarter of its area at half of its height" {
  vee = Polygon { corners: [Point {}, Point { x: 4.0, y: 4.0 }, Point { x: -4.0, y: 4.0 }] }
  expect Outline(vee).level_holding(4 * square_meter) == 2_000_000
}

test "an outline holds all of its area, and no more" {
  expect Outline(box).level_holding(60 * square_meter) == 6_000_000
  expect Outline(box).level_holding(60 * square_meter + 1) is none
}

test "cutting the polygon at the level leaves that area" (angle: WholeHeel, area: SquareMeters) {
  tilted = box.turned(F64(angle))
  level = Outline(tilted).level_holding(area * square_meter) else panic("the box holds 60")
  expect tilted.below(meters(level)).area().is_near(F64(area), 1e-4)
}
