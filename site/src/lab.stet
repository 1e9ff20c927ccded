// The page's state, and all that changes it.
import ./lesson/bench { Bench }
import ./lesson/drag { Drag }
import ./physics/curve { curve_of, outlook_of }
import ./physics/geometry { Point }
import ./physics/hull { Hull }
import ./physics/ship { Ship }
import ./physics/stance { float }

const coaster = Hull { deck_width: 130, bottom_width: 120, depth: 70, rise: 5, rounding: 20 }

var bench = Bench(Ship { hull: coaster, cargo: 900, lift: 30 })

pub live ship = @bench.ship
pub live roll = @bench.roll
pub live heel = @roll.heel
pub live is_dragging = @bench.drag is not none
pub live stance = float(@ship, @heel)

pub live curve = curve_of(@ship)
pub live arms = @curve?.arms() else []
pub live traced = @bench.traced
live outlook = outlook_of(@curve)

// This is none until the reader has traced the curve as far as the limit.
pub live known_outlook = if @traced >= @outlook.limit() { some(@outlook) } else { none }

pub fn hold_at(degrees: F64) { @bench.hold_at(degrees) }
pub fn let_go() { @bench.let_go() }
pub fn stand_upright() { @bench.stand_upright() }
pub fn grab(take drag: Drag) { @bench.grab(drag) }
pub fn drag_to(pointer: Int, point: Point) { @bench.drag_to(pointer, point) }
pub fn release(pointer: Int) { @bench.release(pointer) }

task keep_moving {
  run while not @roll.is_still()

  var last_frame = await Window.next_frame()
  loop {
    now = await Window.next_frame()

    // A hidden tab gets no frames, so a long gap counts as a short one.
    @bench.advance(((now - last_frame) / 1000.0).clamp(0.0, 0.05))
    last_frame = now
  }
}
