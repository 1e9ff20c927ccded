import ../physics/stance { float }
import ../physics/tank { Tank }
import ../physics/verdict { Heel }

test "the whole hull is in view, however it floats" (ship: Ship, heel: Heel) {
  keel = keel_position(ship, heel, float(ship, heel))
  shift = keel - Point { y: pan(ship, heel, keel) }
  for corner in ship.hull.section().turned(heel).corners {
    drawn = shift + in_units(corner)
    expect drawn.x.abs() <= width / 2.0 and -sky_height <= drawn.y <= height - sky_height
  }
}

fn is_in_view(point: Point, ship: Ship, stance: Stance) -> Bool {
  keel = keel_position(ship, stance.heel, stance)
  drawn = keel - Point { y: pan(ship, stance.heel, keel) } + in_units(point)
  drawn.x.abs() <= width / 2.0 and -sky_height <= drawn.y <= height - sky_height
}

test "G stays in view when a tall stack of cargo hangs under a capsized ship" {
  hull = Hull { deck_width: 160, bottom_width: 160, depth: 80, rise: 5, rounding: 20 }
  ship = Ship { hull, cargo: 3000, lift: 70, tank: Tank { percent_full: 0 } }
  stance = float(ship, 180.0) else panic("it sank")
  expect is_in_view(stance.gravity, ship, stance)
}

test "both centers are in view, however a ship floats" (ship: Ship, heel: Heel) {
  stance = float(ship, heel) else return
  expect is_in_view(stance.gravity, ship, stance) and is_in_view(stance.buoyancy, ship, stance)
}

// From a vent to the far bilge, the largest ship is a unit longer than the view is high.
test "the vents are in view with the hull, however it floats" (
  ship: Ship,
  heel: Heel,
  vents: Vents,
) {
  keel = keel_position(ship, heel, float(ship, heel))
  shift = keel - Point { y: pan(ship, heel, keel, vents: vents) }
  for point in ship.hull.section().corners + Side.all.map(side => vents.mouth(ship.hull, side)) {
    drawn = shift + in_units(point.turned(heel))
    expect drawn.x.abs() <= width / 2.0
      and -sky_height - 1.0 <= drawn.y <= height - sky_height + 1.0
  }
}
