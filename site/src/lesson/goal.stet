// The tasks that a passage sets, and what it takes to meet each one.
import ../physics/curve { Degrees, Outlook, curve_of }
import ../physics/hull { in_meters }
import ../physics/ship { CargoTonnes, Ship }
import ../physics/stance { capacity_of }
import ../physics/survey { Survey, passes, survey_of }
import ../physics/vents { Vents }
import ./passage { Passage }
import ./setting { Setting }

pub table Goal | passage: Passage | text: Str {
  find_limit   | :heel            | "Find the angle where it stops recovering."
  load_fully   | :load            | "Find the heaviest cargo that it can float."
  pass_95      | :shape           | "Draw a hull that recovers from 95°."
  pass_fully   | :survey          | "Find the heaviest cargo that passes with the vents as they began."
  pass_2000    | :survey          | "Pass with 2,000 t of cargo or more."
  river_barge  | :yard            | "Carry 3,000 t in a hull no deeper than 6.5 m, and recover from 60°. It’s a river barge, exempt from the survey."
  deck_cargo   | :yard            | "Carry 1,000 t on deck over a half-full tank of water, recover from 70°, and pass the survey."
  lifeboat     | :yard            | "Build a lifeboat, which rights itself from any angle and passes the survey."
}

// Any drag of Cargo to its end passes over these, so they count only if the reader stays there.
pub fn Goal.has_to_last(self) -> Bool { self is :load_fully | :pass_fully }

// `known` is the ship's outlook, or none if the reader hasn't traced the curve that far.
pub fn Goal.is_met(self, ship: Ship, known: Outlook?, found: Survey?) -> Bool {
  // Of the goals that come with vents, only the river barge's can be met by a ship that fails.
  claim if result and @passage is :survey | :yard and self != :river_barge { passes(found) }

  outlook = known else return false
  match self {
    :find_limit => true
    :load_fully => 0 < capacity_of(ship.hull) - ship.weight() <= Setting.cargo.step
    :pass_95 => recovers_from(outlook, 95)
    :pass_fully => found?.vents == Vents {} and passes(found) and not passes_with_more(ship)
    :pass_2000 => ship.cargo >= 2000 and passes(found)
    :river_barge => ship.cargo >= 3000 and ship.hull.depth <= 65 and recovers_from(outlook, 60)
    :deck_cargo =>
      has_deck_cargo(ship) and has_half_tank(ship) and recovers_from(outlook, 70) and passes(found)
    :lifeboat => outlook is :always_recovers and passes(found)
  }
}

// With the vents as they began, and one more step of cargo.
fn passes_with_more(ship: Ship) -> Bool {
  heavier = Ship {
    ..ship,
    cargo: CargoTonnes.of(ship.cargo + Setting.cargo.step) else return false,
  }

  passes(survey_of(heavier, Vents {}, curve_of(heavier)))
}

// A ship that lolls comes back only as far as its lean, which doesn't count.
fn recovers_from(outlook: Outlook, degrees: Degrees) -> Bool {
  outlook is not :lolls(_, _, _) and outlook.still_recovers_at(degrees)
}

// The millimeter allows for rounding, when the cargo is exactly level with the deck.
fn has_deck_cargo(ship: Ship) -> Bool {
  ship.cargo >= 1000 and ship.cargo_base() >= in_meters(ship.hull.depth) - 0.001
}

fn has_half_tank(ship: Ship) -> Bool {
  ship.tank is some(tank) and tank.percent_full == 50 and not tank.is_frozen
}
