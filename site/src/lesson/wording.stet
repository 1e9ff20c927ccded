// How figures and verdicts are put into words.
import ../physics/stance { Stance }

pub fn tonnes(weight: Int) -> Text { "{weight.with_commas()} t" }

fn minus_if(is_negative: Bool) -> Str {
  if is_negative { "−" } else { "" }
}

pub fn arm(millimeters: Int) -> Text {
  "{minus_if(millimeters < 0)}{millimeters.abs() / 1000}.{(millimeters.abs() % 1000).zero_pad(3)} m"
}

// The ship is seen from astern, so starboard is on the right.
pub fn heel(degrees: F64) -> Text {
  whole = degrees.round().to_int_clamped(-180, 180)
  match whole {
    0 | 180 | -180 => "{whole.abs()}°"
    1..=179 => "{whole}° starboard"
    else => "{-whole}° port"
  }
}

pub fn verdict(afloat: Stance?) -> Str {
  stance = afloat else return "Sinking"
  match stance.verdict() {
    :righting => "Righting"
    :capsizing => "Capsizing"
    :balanced => "Balanced"
  }
}

pub fn reason(afloat: Stance?) -> Text {
  stance = afloat else return "Even the whole hull can’t displace more than this weight."
  force = ((stance.turning_force().abs() + 500) / 1000).with_commas()
  match stance.verdict() {
    :righting => "{force} t·m turns it toward upright."
    :capsizing => "{force} t·m turns it away from upright."
    :balanced if stance.heel.abs() > 170.0 => "It’s upside down, and nothing turns it back."
    :balanced => "Weight and buoyancy are in line."
  }
}

expect [arm(0), arm(-7), arm(1050)] == ["0.000 m", "−0.007 m", "1.050 m"]

expect [heel(-0.4), heel(-12.6), heel(30.0), heel(-179.8)]
  == ["0°", "13° port", "30° starboard", "180°"]
