// How figures and verdicts are put into words.
import ../physics/curve { Curve, Degrees, Outlook, peak_of }
import ../physics/stance { Stance }
import ../physics/survey { Check, Measure, Survey, failures, passes }
import ./setting { Unit }

pub const blank = "—"
const untraced = "heel it to see"

pub fn tonnes(weight: Int) -> Text { "{weight.with_commas()} t" }

pub fn amount(value: Int, unit: Unit) -> Text {
  match unit {
    :decimeters => "{value / 10}.{value % 10} m"
    :tonnes => tonnes(value)
    :percent => "{value}%"
    :count => "{value}"
  }
}

fn minus_if(is_negative: Bool) -> Str {
  if is_negative { "−" } else { "" }
}

pub fn whole(number: Int) -> Text { "{minus_if(number < 0)}{number.abs()}" }

// Anything shorter reads as 0.00 m.
const half_centimeter = 0.005

pub fn meters(length: F64) -> Text {
  "{minus_if(length <= -half_centimeter)}{length.abs().to_fixed(2)} m"
}

fn decimal(units: Int, places: Int) -> Text {
  one = 10.pow(places)
  "{minus_if(units < 0)}{units.abs() / one}.{(units.abs() % one).zero_pad(places)}"
}

pub fn arm(millimeters: Int) -> Text { "{decimal(millimeters, 3)} m" }
pub fn centimeters(length: Int) -> Text { "{decimal(length, 2)} m" }

// The ship is seen from astern, so starboard is on the right.
pub fn heel(degrees: F64) -> Text {
  whole = degrees.round().to_int_clamped(-180, 180)
  match whole {
    0 | 180 | -180 => "{whole.abs()}°"
    1..=179 => "{whole}° starboard"
    else => "{-whole}° port"
  }
}

pub fn verdict(maybe_stance: Stance?) -> Str {
  claim (result == "Sinking") == (maybe_stance is none)
  claim (result == "Righting") == (maybe_stance?.verdict() == :righting)
  claim (result == "Capsizing") == (maybe_stance?.verdict() == :capsizing)
  claim (result == "Balanced") == (maybe_stance?.verdict() == :balanced)

  stance = maybe_stance else return "Sinking"
  match stance.verdict() {
    :righting => "Righting"
    :capsizing => "Capsizing"
    :balanced => "Balanced"
  }
}

pub fn reason(maybe_stance: Stance?, maybe_curve: Curve?) -> Text {
  (some(stance), some(curve)) =
    (maybe_stance, maybe_curve) else return "Even its whole hull can’t hold it up."
  force = ((stance.turning_force().abs() + 500) / 1000).with_commas()
  match stance.verdict() {
    :righting => "{force} t·m turns it toward upright."
    :capsizing => "{force} t·m turns it away from upright."
    :balanced if stays_upside_down(stance, curve) => "It’s upside down, and nothing turns it back."
    :balanced => "Weight and buoyancy are in line."
  }
}

fn stays_upside_down(stance: Stance, curve: Curve) -> Bool {
  heel = stance.heel.abs()
  heel > 170.0 and not curve.turns_back_from(heel.round().to_int_clamped(0, 180))
}

pub fn overload(excess: Int) -> Text {
  if excess == 0 { "deck awash" } else { "{tonnes(excess)} over" }
}

// The reader has seen the curve only as far as `traced` degrees.
pub fn peak(arms: [Int], traced: Int) -> Text {
  degrees = peak_of(arms) else return blank
  if traced < degrees { untraced } else { "{arm(arms[degrees])} at {degrees}°" }
}

pub fn limit(known: Outlook?) -> Text {
  match (known else return untraced) {
    :sinks => blank
    :overturns => "at once"
    :lolls(lean, _, _) => "lolls at {lean}°"
    :recovers_until(degrees) => "at {degrees}°"
    :always_recovers => "never"
  }
}

// `stiffness` is GM, which a ship that sinks hasn't got. Nor has it a flooding angle.
pub fn outlook(known: Outlook?, stiffness: F64?, flooding: Degrees? = none) -> Text {
  seen = known else return "Heel the ship to trace its curve."
  looks_safe = stiffness is some(height) and height >= half_centimeter
  var text = fate(seen)
  if looks_safe and seen is :overturns | :lolls(_, _, _) {
    text.add(" Its GM is positive, but GM speaks only for the smallest heels.")
  }

  if flooding is some(degrees) and seen.still_recovers_at(degrees) {
    text.add(" Its vents flood at {degrees}°.")
  }

  text
}

fn fate(seen: Outlook) -> Text {
  match seen {
    :sinks => "This ship sinks."
    :overturns => "This ship can’t stay upright at all."
    :lolls(lean, last, fall) => {
      beyond = if last is some(degrees) { ", and turns over from {degrees}°" } else { "" }
      caution = if fall == :may_go_too_far {
        " Its fall from upright may carry it too far."
      } else {
        ""
      }

      "This ship won’t stand upright. It lolls at about {lean}°{beyond}.{caution}"
    }
    :recovers_until(degrees) => "This ship recovers from any heel short of {degrees}°."
    :always_recovers => "This ship rights itself from any angle."
  }
}

pub fn figure(found: Int?, measure: Measure) -> Text {
  units = found else return blank
  match measure {
    :millimeter_radians => "{decimal(units, 3)} m·rad"
    :millimeters => arm(units)
    :centimeters => centimeters(units)
    :degrees => "{units}°"
  }
}

pub fn summing_up(survey: Survey?) -> Text {
  claim (result == "Passes the survey.") == passes(survey)

  if survey is none { return "Fails the survey: it sinks." }
  failed = failures(survey)
  if failed == 0 { "Passes the survey." } else { "Fails {failed} of {Check.all.size} checks." }
}

expect [meters(-0.004), meters(-0.26), meters(1.5)] == ["0.00 m", "−0.26 m", "1.50 m"]
expect [arm(0), arm(-7), arm(1050)] == ["0.000 m", "−0.007 m", "1.050 m"]

expect [heel(-0.4), heel(-12.6), heel(30.0), heel(-179.8)]
  == ["0°", "13° port", "30° starboard", "180°"]
