import ../physics/stance { float }
import ../physics/verdict { Heel }

test "the whole hull is in view, however it floats" (ship: Ship, heel: Heel) {
  keel = keel_position(ship, heel, float(ship, heel))
  shift = keel - Point { y: pan(ship, heel, keel) }
  for corner in ship.hull.section().turned(heel).corners {
    drawn = shift + in_units(corner)
    expect drawn.x.abs() <= width / 2.0 and -sky_height <= drawn.y <= height - sky_height
  }
}
