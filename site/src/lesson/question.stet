// A question asks where a ship will stop recovering once something about it has changed.
import ../physics/curve { Degrees, curve_of, outlook_of }
import ../physics/ship { Ship }

// `action` is the label of the button that makes the change.
pub data Question { action: Text, before: Ship, after: Ship }

pub data Answer { guess: Degrees, limit: Degrees }

// A guess that's within this many degrees of the limit is called close.
const close_enough = 3

pub fn limit_of(ship: Ship) -> Degrees {
  outlook_of(curve_of(ship)).limit() else panic("a question's ships both have a limit")
}

pub fn Answer.is_close(self) -> Bool { (@guess - @limit).abs() <= close_enough }

pub fn Answer.miss(self) -> Text {
  if @guess == @limit { return "exactly right" }
  "{(@guess - @limit).abs()}° too {if @guess > @limit { "hopeful" } else { "cautious" }}"
}

pub fn Answer.report(self) -> Text {
  fate = if @guess < @limit { "it comes back" } else { "it turns over" }
  "You said {@guess}°, which is {@miss()}. Released there, {fate}."
}

expect Answer { guess: 60, limit: 54 }.report()
  == "You said 60°, which is 6° too hopeful. Released there, it turns over."

expect Answer { guess: 53, limit: 54 }.report()
  == "You said 53°, which is 1° too cautious. Released there, it comes back."

expect Answer { guess: 54, limit: 54 }.miss() == "exactly right"
