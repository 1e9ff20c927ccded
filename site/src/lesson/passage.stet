// The passages of the lesson, each with the ship that it starts from and what it lets one change.
import ../physics/hull { Hull }
import ../physics/ship { Ship }
import ./question { Question }
import ./setting { Setting }

pub table Passage | tab: Str | title: Str {
  heel            | "Heel"   | "Push it over"
  load            | "Load"   | "It sinks until it floats"
  shape           | "Shape"  | "Draw a better hull"
  cargo           | "Cargo"  | "Raise the cargo"
}

const coaster = Hull { deck_width: 130, bottom_width: 120, depth: 70, rise: 5, rounding: 20 }

pub fn Passage.first_ship(self) -> Ship {
  match self {
    :heel | :shape => Ship { hull: coaster, cargo: 900, lift: 30 }
    :load | :cargo => Ship { hull: coaster, cargo: 900 }
  }
}

pub fn Passage.settings(self) -> List<Setting> {
  match self {
    :heel => []
    :load => [:cargo]
    :shape => [:deck_width, :bottom_width, :depth, :rise, :rounding]
    :cargo => [:lift]
  }
}

pub fn Passage.question(self) -> Question? {
  before = @first_ship()
  match self {
    :heel | :load | :shape => none
    :cargo => Question { action: "Lift the cargo 5 m", before, after: Ship { ..before, lift: 50 } }
  }
}

pub fn Passage.next(self) -> Passage? { Passage.all.get(Int(self) + 1) }
