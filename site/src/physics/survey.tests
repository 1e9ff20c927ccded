import ./curve { curve_of }
import ./hull { Hull }

fn surveyed(ship: Ship, vents: Vents = Vents {}) -> Survey {
  survey_of(ship, vents, curve_of(ship)) else panic("it sank")
}

test "a draft of exactly 3.125 m rounds up, and the freeboard is what that leaves" {
  found =
    surveyed(Ship { hull: Hull { deck_width: 160, bottom_width: 160, depth: 65 }, cargo: 1250 })
  expect (found.draft, found.freeboard) == (313, 337)
}

test "a square that's half under has its deck's edge exactly at the waterline at 45°" {
  square = Hull { deck_width: 80, bottom_width: 80, depth: 80 }
  expect surveyed(Ship { hull: square, cargo: 512 }).deck_edge_angle == 45
}

// A ship that floods at the last of these arms.
fn with_arms(arms: [Int], stiffness: Int = 100) -> Survey {
  Survey {
    vents: Vents {},
    draft: 0,
    freeboard: 0,
    deck_edge_angle: 0,
    flooding_angle: arms.size - 1,
    arms,
    stiffness,
  }
}

fn figures(found: Survey) -> List<Int?> { Check.all.map(check => found.figure(check)) }

fn rising_until(flooding: Degrees) -> List<Int> {
  List.filled_by(flooding + 1, degrees => 10 * degrees)
}

// The triangle up to 30° is 0.3 m by 0.5236 rad, halved.
test "each check stops at the flooding angle" {
  expect figures(with_arms(rising_until(50))) == [79, 140, 61, 500, 50, 100]
  expect figures(with_arms(rising_until(31))) == [79, 84, 5, 310, 31, 100]
  expect figures(with_arms(rising_until(30))) == [79, 79, 0, 300, 30, 100]
  expect figures(with_arms(rising_until(29))) == [73, 73, 0, none, 29, 100]
}

test "negative arms subtract, and have no angle of the longest" {
  expect figures(with_arms(rising_until(50).map(arm => -arm))) == [-79, -140, -61, -300, none, 100]
}

test "the first of equal arms gives the angle" {
  expect with_arms(rising_until(50).map(arm => min(arm, 240))).figure(:peak_angle) == 24
}

test "a figure passes from its least up" {
  expect passes(with_arms(rising_until(50), stiffness: 15))
  expect failures(with_arms(rising_until(50), stiffness: 14)) == 1
  expect failures(none) == 6
}

// This follows the survey's rules in README.md, in meters and radians. It shares only the curve and
// GM with the code.
fn model_figures(ship: Ship, flooding: Int) -> List<F64?> {
  arms = curve_of(ship)?.arms().map(arm => F64(arm) / 1000.0) else panic("it sank")
  var areas = [0.0, 0.0], longest: F64? = none, peak: F64? = none, highest = 0.0
  for degrees in 1..=flooding {
    arm = arms[degrees]
    if degrees <= 40 {
      areas[(degrees - 1) / 30] += (arms[degrees - 1] + arm) / 2.0 / 57.29577951
    }

    if degrees >= 30 { longest = max(longest else arm, arm) }
    if arm > highest { (highest, peak) = (arm, some(F64(degrees))) }
  }

  [areas[0], areas[0] + areas[1], areas[1], longest, peak, metacentric_height(ship)]
}

test "the figures are a plain model's, to the nearest of their last place" (
  ship: Ship,
  vents: Vents,
) {
  found = survey_of(ship, vents, curve_of(ship)) else return
  places = [1000.0, 1000.0, 1000.0, 1000.0, 1.0, 100.0]
  for i, modeled in model_figures(ship, found.flooding_angle) {
    figure = figures(found)[i]
    expect (figure is none) == (modeled is none)
    if (figure, modeled) is (some(shown), some(exact)) {
      expect F64(shown).is_near(exact * places[i], 0.50001)
    }
  }
}
