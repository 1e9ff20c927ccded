// The passages of the lesson, each with the ship that it starts from and what it lets one change.
import ../physics/hull { Hull }
import ../physics/ship { Ship }
import ../physics/tank { Tank }
import ../physics/vents { Vents }
import ./question { Question }
import ./setting { Setting }

pub table Passage | tab: Str   | title: Str {
  heel            | "Heel"     | "Push it over"
  load            | "Load"     | "It sinks until it floats"
  shape           | "Shape"    | "Draw a better hull"
  cargo           | "Cargo"    | "Raise the cargo"
  tank            | "Tank"     | "Let it slosh"
  dividers        | "Dividers" | "Fence it in"
  survey          | "Survey"   | "Keep the sea out"
  yard            | "Yard"     | "The yard is yours"
}

const coaster = Hull { deck_width: 130, bottom_width: 120, depth: 70, rise: 5, rounding: 20 }

// Its cargo stands on deck, above the tank.
const tanker = Ship { hull: Hull { ..coaster, deck_width: 150, depth: 60 }, cargo: 800, lift: 26 }

pub fn Passage.first_ship(self) -> Ship {
  match self {
    :heel | :shape | :yard => Ship { hull: coaster, cargo: 900, lift: 30 }
    :load | :cargo | :survey => Ship { hull: coaster, cargo: 900 }
    :tank => Ship { ..tanker, tank: Tank { is_frozen: true } }
    :dividers => Ship { ..tanker, tank: Tank {} }
  }
}

pub fn Passage.first_vents(self) -> Vents? {
  if self is :survey | :yard { Vents {} } else { none }
}

// Elsewhere the whole curve shows from the start.
pub fn Passage.hides_untraced_curve(self) -> Bool { self == :heel }

pub fn Passage.has_tank_switch(self) -> Bool { self == :yard }
pub fn Passage.has_freeze_switch(self) -> Bool { self is :tank | :yard }

pub fn Passage.settings(self) -> List<Setting> {
  match self {
    :heel => []
    :load => [:cargo]
    :shape => [:deck_width, :bottom_width, :depth, :rise, :rounding]
    :cargo => [:lift]
    :tank => [:fill]
    :dividers => [:dividers]
    :survey => [:cargo, :vent_height, :vent_inset]
    :yard => Setting.all
  }
}

pub fn Passage.question(self) -> Question? {
  before = @first_ship()
  match self {
    :heel | :load | :shape | :survey | :yard => none
    :cargo => Question { action: "Lift the cargo 5 m", before, after: Ship { ..before, lift: 50 } }
    :tank => Question { action: "Thaw the tank", before, after: Ship { ..before, tank: Tank {} } }
    :dividers => {
      after = Ship { ..before, tank: Tank { dividers: 2 } }
      Question { action: "Fit two dividers", before, after }
    }
  }
}

pub fn Passage.next(self) -> Passage? { Passage.all.get(Int(self) + 1) }
