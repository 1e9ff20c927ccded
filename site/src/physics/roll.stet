// How the ship moves from one moment to the next. It's pushed by the same gap that gives the
// verdict, but its inertia and damping are chosen to be quick to watch.
import ./geometry { wrapped }
import ./ship { Ship }
import ./stance { Gap, float }
import ./verdict { Heel }

// Speeds are in degrees a second.
const acceleration_per_millimeter = 0.14
const damping = 1.0
const resting_speed = 0.2
const ripple_speed = 2.0
const winch_speed = 55.0
const winch_pause = 0.7

// These make the water in a tank swing about once every second and a half.
const slop_drag = 0.45
const slop_stiffness = 18.0
const slop_damping = 1.6
const most_slop = 12.0

pub type Seconds = F64 where 0.0 <= it <= 0.05

pub type Motion =
  | resting
  | rolling(speed: F64)
  | held
  // It was in balance, and a ripple is carrying it to an angle from which it will fall.
  | drifting(to: Heel)
  // It's being pulled over to an angle, where it will be let go after a pause.
  | hauled(to: Heel, pause: F64)

pub type Roll {
  pub readonly heel: Heel = 0.0,
  pub readonly motion: Motion = :resting,
  // How many degrees the water in a tank is from level. That's drawn, but it exerts no force.
  pub readonly slop: F64 = 0.0,
  slop_speed: F64 = 0.0,
}
  // The heel is shown in whole degrees, and an outlook speaks only for those. So a reader can't
  // hold a ship at one angle while being told about another.
  claim if @motion is :held { @heel == @heel.round() }

pub fn Roll.new() -> Roll { Roll { motion: :rolling(0.0) } }

pub fn Roll.is_still(self) -> Bool { @motion is :resting | :held and @slop == 0.0 }

pub fn Roll.hold_at(edit self, degrees: F64) { @turn_to(wrapped(degrees).round(), :held) }

pub fn Roll.let_go(edit self) {
  claim @motion == :rolling(0.0) and identical(@heel, old @heel)

  @motion = :rolling(0.0)
}

pub fn Roll.haul_to(edit self, heel: Heel) { @motion = :hauled(heel, winch_pause) }

// Call this when the ship has changed, since it may no longer be in balance.
pub fn Roll.disturb(edit self) {
  if @motion is :resting | :drifting(_) { @let_go() }
}

pub fn Roll.advance(edit self, ship: Ship, seconds: Seconds) {
  // A ship that has just been let go starts to turn the way that the force on it does.
  claim if old @motion == :rolling(0.0)
      and seconds >= 0.001
      and float(ship, old @heel) returns some(stance)
      and stance.gap != 0 {
    @motion is :rolling(speed)
      and speed != 0.0
      and (speed > 0.0) == (stance.turning_force() > 0)
      and identical(@heel, wrapped(old @heel + speed * seconds))
  }

  match @motion {
    :resting | :held => {}
    :rolling(speed) => @swing(ship, speed, seconds)
    :drifting(to) => @drift(to, seconds)
    :hauled(to, pause) => @winch(to, pause, seconds)
  }

  @settle_slop(seconds)
}

fn Roll.turn_to(edit self, heel: Heel, take motion: Motion) {
  proved require if motion is :held { heel == heel.round() }

  @slop = (@slop - slop_drag * wrapped(heel - @heel)).clamp(-most_slop, most_slop)
  @heel = heel
  @motion = motion
}

fn Roll.swing(edit self, ship: Ship, speed: F64, seconds: Seconds) {
  claim if speed == 0.0 and seconds >= 0.001 and gap_at(ship, old @heel) != 0 {
    @motion is :rolling(now)
      and now != 0.0
      and (now > 0.0) == (gap_at(ship, old @heel) > 0)
      and identical(@heel, wrapped(old @heel + now * seconds))
  }

  gap = gap_at(ship, @heel)
  if gap == 0 and speed.abs() < resting_speed {
    @motion = motion_from_balance(ship, @heel)
    return
  }

  new_speed = speed + (acceleration_per_millimeter * F64(gap) - damping * speed) * seconds
  prove if speed == 0.0 and seconds >= 0.001 and gap > 0 { new_speed >= 1e-4 }
  prove if speed == 0.0 and seconds >= 0.001 and gap < 0 { new_speed <= -1e-4 }
  @turn_to(wrapped(@heel + new_speed * seconds), :rolling(new_speed))
}

// Nothing turns a ship that's sinking.
fn gap_at(ship: Ship, degrees: F64) -> Gap { float(ship, wrapped(degrees))?.gap else 0 }

// No sea is perfectly calm, so a ship that's balanced like a pencil on its point falls over. If it
// could fall either way it falls outward, since it doesn't recover from its limit.
fn motion_from_balance(ship: Ship, heel: Heel) -> Motion {
  outward = if heel < 0.0 { -1.0 } else { 1.0 }
  for way in [outward, -outward] {
    if tipping_point(ship, heel, way) is some(to) { return :drifting(to) }
  }

  :resting
}

// The next whole degree this way at which there's any force, unless that force turns the ship back.
// The outlook is read from those same degrees, so the ship does what it says.
fn tipping_point(ship: Ship, heel: Heel, way: F64) -> Heel? {
  for step in 1..=180 {
    degrees = wrapped(((heel * way).floor() + F64(step)) * way)
    push = F64(gap_at(ship, degrees)) * way
    if push > 0.0 { return degrees }
    if push < 0.0 { return none }
  }

  none
}

fn Roll.drift(edit self, to: Heel, seconds: Seconds) {
  (left, step) = (wrapped(to - @heel), ripple_speed * seconds)
  if left.abs() <= step {
    @turn_to(to, :rolling(0.0))
  } else {
    @turn_to(wrapped(@heel + left.clamp(-step, step)), :drifting(to))
  }
}

fn Roll.winch(edit self, to: Heel, pause: F64, seconds: Seconds) {
  step = winch_speed * seconds
  if @heel != to {
    @turn_to(to.clamp(@heel - step, @heel + step), :hauled(to, pause))
  } else if pause > seconds {
    @motion = :hauled(to, pause - seconds)
  } else {
    @let_go()
  }
}

fn Roll.settle_slop(edit self, seconds: Seconds) {
  @slop_speed -= (slop_stiffness * @slop + slop_damping * @slop_speed) * seconds
  @slop += @slop_speed * seconds
  if @slop.abs() < 0.05 and @slop_speed.abs() < 0.2 {
    @slop = 0.0
    @slop_speed = 0.0
  }
}
