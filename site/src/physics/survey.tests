import ./curve { curve_of }
import ./hull { Hull }

fn surveyed(ship: Ship, vents: Vents = Vents {}) -> Survey {
  survey_of(ship, vents, curve_of(ship)) else panic("it sank")
}

test "a draft of exactly 3.125 m rounds up, and the freeboard is what that leaves" {
  found =
    surveyed(Ship { hull: Hull { deck_width: 160, bottom_width: 160, depth: 65 }, cargo: 1250 })
  expect (found.draft, found.freeboard) == (313, 337)
}

test "a square that's half under has its deck's edge exactly at the waterline at 45°" {
  square = Hull { deck_width: 80, bottom_width: 80, depth: 80 }
  expect surveyed(Ship { hull: square, cargo: 512 }).deck_edge_angle == 45
}
