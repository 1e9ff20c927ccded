// One passage's experiment: its ship, and what the reader has done with it.
import ../physics/roll { Roll, Seconds }
import ../physics/ship { Ship }

pub type Bench { pub readonly ship: Ship, pub readonly roll: Roll }

pub fn Bench.new(ship: Ship) -> Bench { Bench { ship, roll: Roll() } }

pub fn Bench.hold_at(edit self, degrees: F64) { @roll.hold_at(degrees) }

pub fn Bench.let_go(edit self) { @roll.let_go() }

pub fn Bench.stand_upright(edit self) { @roll = Roll() }

pub fn Bench.advance(edit self, seconds: Seconds) { @roll.advance(@ship, seconds) }
