import ../physics/curve { outlook_of }
import ../physics/hull { Hull }
import ../physics/tank { Tank }

const deck_carrier = Ship {
  hull: Hull { deck_width: 160, bottom_width: 160, depth: 75 },
  cargo: 1000,
  lift: 43,
  ballast: 400,
  tank: Tank { dividers: 4 },
}

const high_vents = Vents { height: 20, inset: 30 }

fn meets(goal: Goal, ship: Ship, vents: Vents = Vents {}) -> Bool {
  curve = curve_of(ship)
  goal.is_met(ship, outlook_of(curve), survey_of(ship, vents, curve))
}

test "no goal is met before the reader has done anything" {
  expect not Goal.find_limit.is_met(Passage.heel.first_ship(), none, none)
  for goal in Goal.all {
    if goal != :find_limit { expect not meets(goal, goal.passage.first_ship()) }
  }
}

test "only the last cargo that floats is the heaviest" {
  ship = Passage.load.first_ship()
  expect not meets(:load_fully, Ship { ..ship, cargo: 2580 })
  expect meets(:load_fully, Ship { ..ship, cargo: 2590 })
  expect not meets(:load_fully, Ship { ..ship, cargo: 2600 })
}

test "just one cargo is the heaviest that passes, and only with the vents as they began" {
  ship = Passage.survey.first_ship()
  for cargo in 0..=3000 by 10 {
    expect meets(:pass_fully, Ship { ..ship, cargo }) == (cargo == 1260)
  }

  expect not meets(:pass_fully, Ship { ..ship, cargo: 1260 }, vents: Vents { height: 9 })
}

test "passing with 2,000 t means that much cargo" {
  ship = Passage.survey.first_ship()
  expect not meets(:pass_2000, Ship { ..ship, cargo: 1990 }, vents: high_vents)
  expect meets(:pass_2000, Ship { ..ship, cargo: 2000 }, vents: high_vents)
}

test "each design can be built" {
  flared = Hull { deck_width: 150, bottom_width: 80, depth: 90 }
  barge = Hull { deck_width: 160, bottom_width: 160, depth: 65 }
  expect meets(:pass_95, Ship { ..Passage.shape.first_ship(), hull: flared })
  expect meets(:river_barge, Ship { hull: barge, cargo: 3000 })
  expect not meets(:river_barge, Ship { hull: Hull { ..barge, depth: 66 }, cargo: 3000 })
  expect meets(:deck_cargo, deck_carrier, vents: high_vents)
  expect meets(:lifeboat, Ship { hull: flared, cargo: 0, ballast: 800 })
}

test "deck cargo has to be on deck, over water that's loose, in a ship that stands upright" {
  expect not meets(:deck_cargo, Ship { ..deck_carrier, lift: 42 }, vents: high_vents)
  expect not meets(:deck_cargo, Ship { ..deck_carrier, cargo: 990 }, vents: high_vents)
  expect not meets(
    :deck_cargo,
    Ship { ..deck_carrier, tank: Tank { is_frozen: true } },
    vents: high_vents,
  )
  expect not meets(
    :deck_cargo,
    Ship { ..deck_carrier, tank: Tank { percent_full: 100 } },
    vents: high_vents,
  )
  found = survey_of(deck_carrier, high_vents, curve_of(deck_carrier))
  expect not Goal.deck_cargo.is_met(deck_carrier, :lolls(9, 90, :stops_short), found)
}
