// The chart's geometry. x is in degrees, and y is in millimeters of arm, negated since y points
// down.
import ../physics/curve { Degrees }

// The chart runs from `bottom` to `top`, which are in whole meters.
pub data Scale { top: Int, bottom: Int } where bottom < 0 < top

pub fn scale_for(arms: [Int]) -> Scale {
  claim every arm in arms { result.bottom * 1000 <= arm <= result.top * 1000 }

  (longest, shortest) = (arms.max() else 0, arms.min() else 0)
  Scale { top: max(longest.ceil_div(1000), 1), bottom: min(shortest.floor_div(1000), -1) }
}

pub fn Scale.view_box(self) -> Text { "0 {-@top * 1000} 180 {(@top - @bottom) * 1000}" }

// Labels and dots are placed in percents, so that they keep their size as the chart stretches.
pub fn Scale.down(self, arm: Int) -> Text {
  "{(F64(@top * 1000 - arm) / F64(@top - @bottom) / 10.0).to_fixed(2)}%"
}

pub fn across(degrees: F64) -> Text { "{(degrees / 1.8).to_fixed(2)}%" }

// A tall chart has room for only every second or third meter.
pub fn Scale.ticks(self) -> List<Int> {
  step = (@top - @bottom).ceil_div(6)
  List.filled_by(@top - @bottom + 1, i => @bottom + i).filter(meters => meters % step == 0)
}

// The first of the arms is at `from` degrees.
pub fn line(arms: [Int], from: Int = 0) -> Text {
  List.filled_by(arms.size, i => "{from + i},{-arms[i]}").join(" ")
}

// The region between the axis and the line.
pub fn area(arms: [Int], from: Int) -> Text {
  "{line(arms, from: from)} {from + arms.size - 1},0 {from},0"
}

pub fn angle_under(event: PointerEvent) -> Degrees {
  (event.x / max(event.width, 1.0) * 180.0).round().to_int_clamped(0, 180)
}

expect scale_for([]) == Scale { top: 1, bottom: -1 }
expect scale_for([0, 2001, -2000]) == Scale { top: 3, bottom: -2 }
expect Scale { top: 1, bottom: -3 }.down(-1000) == "50.00%"
expect Scale { top: 3, bottom: -5 }.ticks() == [-4, -2, 0, 2]
