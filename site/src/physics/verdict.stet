// What the turning force is doing to the ship.

// In degrees, clockwise from upright.
pub type Heel = F64 where -180.0 <= it <= 180.0

pub type Verdict = righting | capsizing | balanced

// Turns a clockwise amount into one that's positive when it acts toward upright.
pub fn toward_upright(heel: Heel, clockwise: Int) -> Int {
  if heel < 0.0 { clockwise } else if heel > 0.0 { -clockwise } else { -clockwise.abs() }
}

pub fn verdict_for(heel: Heel, clockwise_force: Int) -> Verdict {
  claim (result == :balanced) == (clockwise_force == 0)
  claim (result == :righting)
    == ((heel > 0.0 and clockwise_force < 0) or (heel < 0.0 and clockwise_force > 0))

  righting_force = toward_upright(heel, clockwise_force)
  if righting_force > 0 { :righting } else if righting_force < 0 { :capsizing } else { :balanced }
}

expect verdict_for(20.0, -1) == :righting and verdict_for(-20.0, 1) == :righting
expect verdict_for(20.0, 1) == :capsizing and verdict_for(-20.0, -1) == :capsizing
expect verdict_for(0.0, -1) == :capsizing and verdict_for(20.0, 0) == :balanced
