// These read the drawings back. The expected figures were worked out by a separate program, which
// added up thin horizontal strips of the heeled hull.
import test_tabs { BrowserTab, css, wait }
import ../physics/ship { Ship }
import ../physics/stance { float }
import ../physics/verdict { Heel }
import ../reader { attribute, drawn_points, figure, figures, open_passage, read_point, set }
import ./camera { in_world }

with test_tabs

fn drawn_shape(tab: BrowserTab, selector: Str) -> Polygon {
  Polygon { corners: drawn_points(tab, selector).map(in_world) }
}

fn position(tab: BrowserTab, selector: Str) -> Point {
  (_, some(rest)) = attribute(tab, selector, "transform").cut('(') else panic("it isn't moved")
  in_world(read_point(rest.cut(')').0))
}

test "at 30°, the hatching, both centers and the gap are where they should be" {
  tab = open_passage(:heel)
  set(tab, heel: 30)
  submerged = drawn_shape(tab, "#submerged")
  buoyancy = position(tab, "#center-of-buoyancy")
  expect (submerged.area() * 41.0).is_near(1700.0, 0.5)
  expect (submerged.corners.map(corner => corner.y).max() else 0.0).is_near(3.144, 0.002)
  expect ((submerged.centroid() else Point {}) - buoyancy).length() < 0.002
  expect buoyancy.x.is_near(3.192, 0.002)
  expect position(tab, "#center-of-gravity").x.is_near(2.150, 0.002)
  expect (attribute(tab, "#gap", "x1").to_float() else 0.0).is_near(2.150 * 20.0, 0.04)
  expect (attribute(tab, "#gap", "x2").to_float() else 0.0).is_near(3.192 * 20.0, 0.04)
  expect attribute(tab, "#gap", "class").contains("righting")
}

test "the hull is drawn at its heel, with its waterline at the sea's" {
  tab = open_passage(:heel)
  set(tab, heel: 30)
  expect position(tab, ".aboard:has(.plating)").y.is_near(-3.144, 0.002)
  expect attribute(tab, ".aboard:has(.plating)", "transform").ends_with("rotate(30.00)")
}

test "buoyancy's trail ends at buoyancy, on either side" {
  tab = open_passage(:heel)
  set(tab, heel: each(-60, 60))
  trail = drawn_shape(tab, "#trail").corners
  expect (trail[60] - position(tab, "#center-of-buoyancy")).length() < 0.002
}

test "the figures and the curve agree with the separate program" {
  tab = open_passage(:heel)
  set(tab, heel: -120)
  expect figures(tab) == [
    "Righting arm (GZ) −1.640 m",
    "Strongest 1.135 m at 37°",
    "Stops recovering at 76°",
    "Stiffness (GM) 1.67 m",
  ]
  expect tab.texts(css("#reason")) == ["2,788 t·m turns it away from upright."]
  curve = drawn_points(tab, "#curve")
  for (degrees, arm) in [(0, 0.0), (30, 1041.5), (60, 628.5), (76, 0.3), (120, -1640.2)] {
    expect curve[degrees].x == F64(degrees) and curve[degrees].y.is_near(-arm, 1.0)
  }

  // The chart runs from 2 m down to -2 m.
  expect attribute(tab, "#chart svg", "viewBox") == "0 -2000 180 4000"
  expect (attribute(tab, "#dot", "cx"), attribute(tab, "#dot", "cy")) == ("66.67%", "91.00%")
}

test "a tank's water slops, settles level, and pulls the center of gravity after it" {
  tab = open_passage(:dividers)
  set(tab, heel: 20)
  expect not is_level(drawn_shape(tab, ".pool").turned(20.0))
  wait(10s)
  pool = drawn_shape(tab, ".pool").turned(20.0)
  expect is_level(pool) and (pool.area() * 40.0).is_near(535.0, 0.5)
  expect position(tab, "#center-of-gravity").x.is_near(1.993, 0.002)
  expect figure(tab, "Righting arm") == "0.258 m"
}

fn is_level(pool: Polygon) -> Bool {
  heights = pool.corners.map(corner => corner.y).sorted().reversed()
  heights[0].is_near(heights[1], 0.002)
}

test "the dashed curve is the one that the passage began with" {
  tab = open_passage(:shape)
  first = drawn_points(tab, "#curve")
  set(tab, depth: 90)
  expect drawn_points(tab, "#earlier-curve") == first and drawn_points(tab, "#curve") != first
}

test "the chart is green above its axis and red below, and its scale runs upward" {
  tab = open_passage(:heel)
  set(tab, heel: 180)
  (green, red) = (drawn_points(tab, ".area.righting"), drawn_points(tab, ".area.capsizing"))
  expect (green[37].y, green[120].y, red[37].y, red[120].y) == (-1135.0, 0.0, 0.0, 1640.0)
  expect tab.attribute(css(".length", text: "1 m"), "y") == "25.00%"
  expect tab.attribute(css(".angle", text: "90°"), "x") == "50.00%"
}

test "the cargo is drawn at its size, on its lift" {
  // The floor is 0.95 m above the keel, the lift is 3 m, and 900 t stands 1.5 m high.
  tab = open_passage(:heel)
  expect position(tab, ".cargo").y.is_near(3.95, 0.001)
  expect (attribute(tab, ".crate", "y").to_float() else 0.0).is_near(-30.0, 0.001)
}

// Whatever comes later in a drawing is painted over what came before.
fn readable_letters(tab: BrowserTab) -> List<Text> {
  shapes = css("#scene :is(.letter, .arrow, circle:not(.reach))")
  (texts, boxes) = (tab.texts(shapes), tab.bounding_boxes(shapes))
  expect texts.size == boxes.size

  var letters = List<Text>()
  for i, text in texts {
    if text != "" and not boxes[i + 1..].any(later => boxes[i].overlaps(later)) {
      letters.push(text)
    }
  }

  letters
}

test "both letters can be read on the heaviest ship that floats, and their centers stay put" {
  tab = open_passage(:load)
  set(tab, cargo: 2590)
  expect readable_letters(tab) == ["B", "G"]

  // G is at (800 × 3.85 + 2,590 × 3.108) / 3,390 m.
  expect (position(tab, "#center-of-gravity") - Point { y: 3.283 }).length() < 0.002
  buoyancy = drawn_shape(tab, "#submerged").centroid() else panic("nothing is hatched")
  expect (position(tab, "#center-of-buoyancy") - buoyancy).length() < 0.002
  expect tab.count(css(".center:not([cx])")) == 2
}

// Lifting the heavy cargo takes G from under B, through it, and out above. With the light one, B
// travels far, and passes the cargo's knob.
test "both letters can be read, wherever the centers are" {
  set_time_limit(120s)
  tab = open_passage(:yard)
  set(tab, cargo: each(900, 2500))
  for lift in [0, 2, 4, 6, 9, 12, 16, 24] {
    set(tab, lift: lift)
    for heel in [0, 3, -10, 20, 45, -90, 90, 180] {
      set(tab, heel: heel)
      expect readable_letters(tab) == ["B", "G"]
    }
  }
}

test "the letters never touch each other, or the other's center" (ship: Ship, heel: Heel) {
  for lift in 0..=70 by 5 {
    stance = float(Ship { ..ship, lift }, heel) else return
    (gravity, buoyancy) = (in_units(stance.gravity), in_units(stance.buoyancy))
    shift = Point { x: letter_shift(stance) }
    (letter_g, letter_b) = (gravity + shift, buoyancy - shift)

    // With its halo, a letter's disc is 15.6 units across.
    for apart in [letter_g - letter_b, letter_g - buoyancy, letter_b - gravity] {
      expect apart.length() > 15.6
    }
  }
}
