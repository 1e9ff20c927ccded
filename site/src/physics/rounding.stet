// The search rounds each corner to a micron, but what's drawn is cut from the polygon itself. These
// lemmas show that a side's wet strip has nearly the same area either way. None of this runs.
import ./geometry { Point, crossing, strip }
import ./strips { Area, wet_strip }
import ./waterline { Microns }

// In square microns.
pub const side_error = 150_000_000

// One of a polygon's sides, with its ends rounded to microns.
pub data RoundedSide { low_x: Microns, low_y: Microns, high_x: Microns, high_y: Microns }

pub type Span = Int where -40_000_000 <= it <= 40_000_000

pub spec fn rounds_to(meters: F64, microns: Microns) -> Bool {
  meters.abs() <= 20.0 and (F64(microns) - meters * 1e6).abs() <= 0.501
}

// `wet_run` is how far sideways the rounded side goes before it reaches the level.
pub proof fn wet_strip_rounds(
  low: Point,
  high: Point,
  sea: F64,
  side: RoundedSide,
  level: Microns,
  wet_run: Span,
) {
  spec run = side.high_x - side.low_x
  spec rise = side.high_y - side.low_y
  spec wet_rise = max(min(level, side.high_y) - side.low_y, 0)
  spec area = (2 * side.low_x + wet_run) * wet_rise / 2

  require rounds_to(low.x, side.low_x), rounds_to(high.x, side.high_x)
  require rounds_to(low.y, side.low_y), rounds_to(high.y, side.high_y)
  require rounds_to(sea, level), low.y <= high.y
  require if rise > 0 { (wet_run * rise - run * wet_rise).abs() <= rise } else { wet_run == 0 }

  claim (wet_strip(low, high, sea) - area).abs() <= side_error
  claim (wet_strip(high, low, sea) + area).abs() <= side_error

  top = wet_end(low, high, sea)
  strip_stops_at_wet_end(low, high, sea)
  wet_end_rounds(low, high, sea, side.low_y, side.high_y, level)
  if rise > 0 {
    difference_rounds(low.x, high.x, side.low_x, side.high_x)
    difference_rounds(low.y, high.y, side.low_y, side.high_y)
    wedges_agree(high - low, top - low, run, rise, wet_run, wet_rise)
  }

  strips_agree(low, top, side.low_x, wet_run, wet_rise)
  errors_add_up(strip(low, top), area, wet_strip(low, high, sea), wet_strip(high, low, sea))
}

proof fn errors_add_up(exact: F64, rounded: Area, up: Area, down: Area) {
  require exact.abs() <= 1e3, (exact * 1e12 - F64(rounded)).abs() <= 1.49e8
  require (F64(up) - exact * 1e12).abs() <= 10.0, (F64(down) + exact * 1e12).abs() <= 10.0
  claim (up - rounded).abs() <= side_error and (down + rounded).abs() <= side_error
}

// The top of the part of a side that's at or under a level.
spec fn wet_end(low: Point, high: Point, level: F64) -> Point {
  if level < low.y { low } else if level < high.y { crossing(low, high, level) } else { high }
}

proof fn strip_stops_at_wet_end(low: Point, high: Point, level: F64) {
  require low.is_within(20.0), high.is_within(20.0), level.abs() <= 20.0, low.y <= high.y

  spec top = wet_end(low, high, level)
  claim top.is_within(20.001)
  claim ((top.x - low.x) * (high.y - low.y) - (high.x - low.x) * (top.y - low.y)).abs() <= 1e-9
  claim (F64(wet_strip(low, high, level)) - strip(low, top) * 1e12).abs() <= 10.0
  claim (F64(wet_strip(high, low, level)) + strip(low, top) * 1e12).abs() <= 10.0

  strip_has_a_sign(low, top)
  prove wet_strip(high, low, level) == strips.whole_strip(top, low)
}

proof fn strip_has_a_sign(from: Point, to: Point) {
  require from.is_within(21.0), to.is_within(21.0)
  claim (F64(strips.whole_strip(to, from)) + strip(from, to) * 1e12).abs() <= 10.0

  prove (strip(from, to) + strip(to, from)).abs() <= 1e-12
}

proof fn wet_end_rounds(
  low: Point,
  high: Point,
  sea: F64,
  low_y: Microns,
  high_y: Microns,
  level: Microns,
) {
  require rounds_to(low.y, low_y), rounds_to(high.y, high_y), rounds_to(sea, level), low.y <= high.y

  spec rise = max(min(level, high_y) - low_y, 0)
  claim (F64(rise) - (wet_end(low, high, sea).y - low.y) * 1e6).abs() <= 1.01

  difference_rounds(low.y, sea, low_y, level)
  difference_rounds(low.y, high.y, low_y, high_y)
}

proof fn difference_rounds(from: F64, to: F64, from_microns: Microns, to_microns: Microns) {
  require rounds_to(from, from_microns), rounds_to(to, to_microns)
  claim (F64(to_microns - from_microns) - (to - from) * 1e6).abs() <= 1.005
}

// A strip is a rectangle and half of a wedge.
proof fn strips_agree(low: Point, top: Point, low_x: Microns, run: Span, rise: Span) {
  require low.is_within(20.0), top.is_within(20.001), rounds_to(low.x, low_x)
  require (F64(rise) - (top.y - low.y) * 1e6).abs() <= 1.01
  require ((top.x - low.x) * (top.y - low.y) * 1e12 - F64(run * rise)).abs() <= 2.1e8
  claim (strip(low, top) * 1e12 - F64((2 * low_x + run) * rise / 2)).abs() <= 1.49e8

  prove (low.x * (top.y - low.y) * 1e12 - F64(low_x * rise)).abs() <= 4.1e7
  prove (strip(low, top) * 2e12 - F64(2 * low_x * rise + run * rise)).abs() <= 2.95e8
}

// Rounding can move the point where a shallow side crosses the level by meters, but then the wedge
// beside that side is only microns tall.
proof fn wedges_agree(
  side: Point,
  wet: Point,
  run: Span,
  rise: Span,
  wet_run: Span,
  wet_rise: Span,
) {
  require side.is_within(40.01), wet.is_within(40.01), 0 <= wet_rise <= rise
  require (F64(run) - side.x * 1e6).abs() <= 1.01,
    (F64(rise) - side.y * 1e6).abs() <= 1.01,
    (F64(wet_rise) - wet.y * 1e6).abs() <= 1.01
  require (wet.x * side.y - side.x * wet.y).abs() <= 1e-9,
    (wet_run * rise - run * wet_rise).abs() <= rise
  claim (wet.x * wet.y * 1e12 - F64(wet_run * wet_rise)).abs() <= 2.1e8

  shift = wet.x * 1e6 - F64(wet_run)
  prove (F64(wet_run) * F64(rise) - F64(run) * F64(wet_rise)).abs() <= 4.1e7
  prove (wet.x * 1e6 * F64(rise) - wet.x * side.y * 1e12).abs() <= 4.1e7
  prove (side.x * wet.y * 1e12 - F64(run) * F64(wet_rise)).abs() <= 8.2e7
  prove (shift * F64(rise)).abs() <= 1.65e8
  prove (shift * F64(wet_rise)).abs() <= 1.66e8
}
