// The things about a ship that the reader can adjust.
import ../physics/ship { Ship }
import ../physics/vents { Vents }

pub type Unit = decimeters | tonnes | percent | count

pub table Setting | label: Str       | least: Int | most: Int | step: Int | unit: Unit {
  deck_width      | "Deck width"     | 80         | 160       | 1         | :decimeters
  bottom_width    | "Bottom width"   | 80         | 160       | 1         | :decimeters
  depth           | "Depth"          | 50         | 90        | 1         | :decimeters
  rise            | "Vee of bottom"  | 0          | 25        | 1         | :decimeters
  rounding        | "Round of bilge" | 0          | 25        | 1         | :decimeters
  cargo           | "Cargo"          | 0          | 3000      | 10        | :tonnes
  lift            | "Cargo lifted"   | 0          | 70        | 1         | :decimeters
  ballast         | "Ballast"        | 0          | 800       | 10        | :tonnes
  fill            | "Tank filled"    | 0          | 100       | 5         | :percent
  dividers        | "Dividers"       | 0          | 5         | 1         | :count
  vent_height     | "Vent height"    | 3          | 25        | 1         | :decimeters
  vent_inset      | "Vents set in"   | 5          | 35        | 1         | :decimeters
}

// Vents are kept apart from the Ship, so these leave it as it was.
pub fn Setting.moves_vents(self) -> Bool { self is :vent_height | :vent_inset }

// Returns none if the setting is for a tank or vents, and there are none.
pub fn Setting.on(self, ship: Ship, vents: Vents?) -> Int? {
  match self {
    :deck_width => ship.hull.deck_width
    :bottom_width => ship.hull.bottom_width
    :depth => ship.hull.depth
    :rise => ship.hull.rise
    :rounding => ship.hull.rounding
    :cargo => ship.cargo
    :lift => ship.lift
    :ballast => ship.ballast
    :fill => (try ship.tank).percent_full
    :dividers => (try ship.tank).dividers
    :vent_height => (try vents).height
    :vent_inset => (try vents).inset
  }
}

// A hand can drag a corner past its limit, so a value that's out of range stops at the end.
pub fn Setting.adjust(self, edit ship: Ship, edit vents: Vents?, wanted: Int) {
  claim never panics
  claim if @on(old ship, old vents) is not none { @on(ship, vents) == wanted.clamp(@least, @most) }
  claim every other: Setting {
    other == self or other.on(ship, vents) == other.on(old ship, old vents)
  }

  value = wanted.clamp(@least, @most)
  match self {
    :deck_width => ship.hull.deck_width = value
    :bottom_width => ship.hull.bottom_width = value
    :depth => ship.hull.depth = value
    :rise => ship.hull.rise = value
    :rounding => ship.hull.rounding = value
    :cargo => ship.cargo = value
    :lift => ship.lift = value
    :ballast => ship.ballast = value
    :fill => if edit ship.tank is some(tank) { tank.percent_full = value }
    :dividers => if edit ship.tank is some(tank) { tank.dividers = value }
    :vent_height => if edit vents is some(fitted) { fitted.height = value }
    :vent_inset => if edit vents is some(fitted) { fitted.inset = value }
  }
}
