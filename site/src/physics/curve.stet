// The curve of righting arms, and what it says about where a ship stops recovering.
must only panic explicitly

import ./geometry { Point }
import ./ship { Ship }
import ./stance { Stance, capacity_of, float }

pub type Degrees = Int where 0 <= it <= 180

// A ship that hasn't begun to right itself before it lies on its side has overturned. Loose water
// may still hold it a little short of bottom up.
const on_its_side = 90

// A stance for each whole degree from upright to upside down.
pub type Curve { pub readonly stances: List<Stance> } where stances.size == 181

// The whole degrees from which the ship rights itself. `limit` is just past their end, and is what
// naval architects call the angle of vanishing stability. Balanced degrees alone don't end a range,
// so there's no limit if the ship is never Capsizing after `first`.
data Range { first: Degrees, limit: Degrees? }

// A lolling ship gathers speed as it falls from upright, and so swings past its lean.
pub type Fall = stops_short | may_go_too_far

pub type Outlook =
  | sinks
  | overturns
  // It won't stand upright, but can rest at the lean.
  | lolls(lean: Degrees, limit: Degrees?, fall: Fall)
  | recovers_until(Degrees)
  | always_recovers

// The angle at which the ship stops recovering. There's none if it never starts, or never stops.
pub fn Outlook.limit(self) -> Degrees? {
  match self {
    :sinks | :overturns | :always_recovers => none
    :lolls(_, limit, _) => limit
    :recovers_until(limit) => limit
  }
}

// A ship that lolls counts too, though it comes back only as far as its lean.
pub fn Outlook.still_recovers_at(self, degrees: Degrees) -> Bool {
  claim result == match self {
    :sinks | :overturns => false
    :recovers_until(limit) => degrees < limit
    :lolls(_, some(limit), _) => degrees < limit
    :lolls(_, none, _) | :always_recovers => true
  }

  if @limit() is some(limit) { degrees < limit } else { self is not :sinks | :overturns }
}

// Returns none if the ship sinks.
pub fn curve_of(ship: Ship) -> Curve? {
  claim (result is none) == (ship.weight() >= capacity_of(ship.hull))
  claim if result is some(curve) {
    every degrees in 0..=180 {
      identical(float(ship, F64(degrees)), some(curve.stances[degrees]))
    }
  }

  var stances = List<Stance>()
  for degrees in 0..=180 { stances.push(try float(ship, F64(degrees))) }
  Curve { stances }
}

// In millimeters.
pub fn Curve.arms(self) -> List<Int> {
  claim result.size == 181
  claim every degrees in 0..=180 { result[degrees] == @stances[degrees].righting_arm() }

  @stances.map(stance => stance.righting_arm())
}

// Where buoyancy acts on the upright ship, at each whole degree from 0 to this heel.
pub fn Curve.buoyancy_trail(self, heel: F64) -> List<Point> {
  last = heel.abs().round().to_int_clamped(0, 180)
  @stances[..=last].map(stance => {
    center = stance.buoyancy.turned(-stance.heel)
    if heel < 0.0 { center.mirrored() } else { center }
  })
}

// Whether a ship that's let go at this heel starts back toward upright. If it's Balanced there, a
// ripple takes it outward when the next force that way is Capsizing, and otherwise inward when the
// next force that way is Righting.
pub fn Curve.turns_back_from(self, degrees: Degrees) -> Bool {
  // A ship on its side or beyond always does, if it's said to recover from there.
  claim if on_its_side <= degrees and outlook_of(some(self)).still_recovers_at(degrees) { result }

  arms = @arms()
  inward = arms[..degrees].last_where(arm => arm != 0) else 0
  outward = arms[degrees..180].first_where(arm => arm != 0) else 0
  inward > 0 and outward >= 0
}

// The first angle with the longest righting arm, or none if the ship never rights itself.
pub fn peak_of(arms: [Int]) -> Int? {
  claim (result is none) == (every arm in arms { arm <= 0 })
  claim if result is some(peak) {
    every arm in arms { arm <= arms[peak] }
  }

  claim if result is some(peak) {
    every earlier in 0..peak { arms[earlier] < arms[peak] }
  }

  longest = try arms.max()
  if longest > 0 { arms.find(longest) } else { none }
}

fn range_of(arms: [Int]) -> Range? {
  require arms.size == 181
  claim (result is none) == (every degrees in 0..on_its_side { arms[degrees] <= 0 })
  claim if result is some(range) {
    range.first < (range.limit else 180)
      and (every degrees in 0..range.first { arms[degrees] <= 0 })
      and arms[range.first] > 0
      and ends_at(range.limit, arms)
  }

  first = try arms[..on_its_side].find_where(arm => arm > 0)
  var limit = first + 1
  for degrees in first..180 {
    invariant every passed in limit..degrees { arms[passed] == 0 }

    if arms[degrees] < 0 { return Range { first, limit } }
    if arms[degrees] > 0 { limit = degrees + 1 }
  }

  Range { first, limit: none }
}

// What each outlook tells the reader about the arms.
pub spec fn Outlook.describes(self, arms: [Int]) -> Bool {
  require arms.size == 181

  if every degrees in 0..90 { arms[degrees] <= 0 } { return self is :overturns }

  match self {
    :sinks | :overturns => false
    :lolls(lean, limit, fall) => {
      lean < (limit else 180)
        and comes_to_rest_at(lean, arms)
        and ends_at(limit, arms)
        and (fall == :may_go_too_far) == (limit is some(end) and arms[..end].sum() <= 0)
    }
    :recovers_until(limit) => stands_up_to(limit, arms) and ends_at(limit, arms)
    :always_recovers => stands_up_to(180, arms) and ends_at(none, arms)
  }
}

// Once the ship has begun to right itself, it's never Capsizing short of the limit. If there is a
// limit, it's Righting just before it, and Capsizing next.
spec fn ends_at(limit: Degrees?, arms: [Int]) -> Bool {
  require arms.size == 181

  end = limit else 180
  (every earlier in 0..end {
    if arms[earlier] > 0 {
      every later in earlier..end { arms[later] >= 0 }
    }
  }) and (limit is none or (0 < end < 180 and arms[end - 1] > 0 and capsizes_next(end, arms)))
}

// From this angle on, the ship is Capsizing before it's ever Righting.
spec fn capsizes_next(from: Degrees, arms: [Int]) -> Bool {
  require arms.size == 181

  any falling in from..180 {
    arms[falling] < 0 and every degrees in from..falling { arms[degrees] <= 0 }
  }
}

spec fn stands_up_to(limit: Degrees, arms: [Int]) -> Bool {
  require arms.size == 181

  every degrees in 0..limit { arms[degrees] >= 0 }
}

// The ship falls from upright, and this is the degree nearest to where its curve first rises
// past 0.
spec fn comes_to_rest_at(lean: Degrees, arms: [Int]) -> Bool {
  require arms.size == 181, lean < 180

  (any degrees in 0..=lean { arms[degrees] < 0 })
    and (every degrees in 0..lean { arms[degrees] <= 0 })
    and if arms[lean] > 0 {
      lean > 0 and arms[lean] <= -arms[lean - 1]
    } else {
      -arms[lean] < arms[lean + 1]
    }
}

// So these descriptions leave nothing open: a wrong outlook, or a wrong angle in it, can't fit.
pub proof fn only_one_outlook_fits(arms: [Int], one: Outlook, other: Outlook) {
  require arms.size == 181, one.describes(arms), other.describes(arms)
  claim one == other
}

fn outlook_for(arms: [Int]) -> Outlook {
  require arms.size == 181, every arm in arms { -40_000 <= arm <= 40_000 }
  claim result.describes(arms)
  claim never panics

  range = range_of(arms) else return :overturns
  if arms[..range.first].any(arm => arm < 0) {
    return :lolls(lean_before(range, arms), range.limit, fall_toward(range.limit, arms))
  }

  if range.limit is some(limit) { :recovers_until(limit) } else { :always_recovers }
}

// The curve crosses zero just before the range begins, and this is the nearer whole degree.
fn lean_before(range: Range, arms: [Int]) -> Degrees {
  before = range.first - 1
  if arms[before] + arms[range.first] > 0 { before } else { range.first }
}

// The arms add up to the work that it takes to heel the ship that far. If that's nothing, the fall
// alone could take it there, and only the sea's drag holds it back.
fn fall_toward(limit: Degrees?, arms: [Int]) -> Fall {
  if limit is some(end) and arms[..end].sum() <= 0 { :may_go_too_far } else { :stops_short }
}

pub fn outlook_of(maybe_curve: Curve?) -> Outlook {
  claim (result is :sinks) == (maybe_curve is none)
  claim if maybe_curve is some(curve) { result.describes(curve.arms()) }

  if maybe_curve is some(curve) { outlook_for(curve.arms()) } else { :sinks }
}

// A reader who's told a ship's outlook, and then heels that ship, never sees a verdict against it.
pub proof fn outlook_agrees_with_verdict(ship: Ship, degrees: Degrees) {
  require curve_of(ship) returns _, float(ship, F64(degrees)) returns _

  spec outlook = outlook_of(curve_of(ship))
  spec verdict = float(ship, F64(degrees))?.verdict()
  spec end = outlook.limit() else 180
  claim (outlook is :sinks) == (verdict is none)
  claim if outlook is :overturns and degrees < 90 { verdict != :righting }
  claim if outlook is :recovers_until(_) | :always_recovers and degrees < end {
    verdict != :capsizing
  }

  claim if outlook is :lolls(lean, limit, _) {
    (if degrees < lean { verdict != :righting })
      and (if lean < degrees < (limit else 180) { verdict != :capsizing })
  }

  claim if outlook.limit() is some(limit) and degrees == limit - 1 { verdict == :righting }
  claim if outlook.limit() is some(limit) and degrees == limit { verdict != :righting }
}

// A ship that has started Righting is never Capsizing short of its limit. From its limit on, it's
// Capsizing before it's ever Righting again.
pub proof fn limit_divides_the_verdicts(curve: Curve, righting: Degrees) {
  require curve.stances[righting].verdict() == :righting

  spec outlook = outlook_of(some(curve))
  claim every degrees in righting..180 {
    if outlook.still_recovers_at(degrees) { curve.stances[degrees].verdict() != :capsizing }
  }

  claim if outlook.limit() is some(limit) and limit <= righting {
    any degrees in limit..righting { curve.stances[degrees].verdict() == :capsizing }
  }
}
