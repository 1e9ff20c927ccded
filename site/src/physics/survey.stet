// What a surveyor finds on a ship with vents.
must only panic explicitly

import ./curve { Curve, Degrees }
import ./ship { Ship }
import ./vents { Vents, deck_edge_angle }

const microns_per_centimeter = 10_000

// The draft and the freeboard are the upright ship's, in centimeters.
pub type Survey {
  pub readonly draft: Int,
  pub readonly freeboard: Int,
  pub readonly deck_edge_angle: Degrees,
  pub readonly flooding_angle: Degrees,
}

// `afloat` is the ship's own curve. Returns none if the ship sinks.
pub fn survey_of(ship: Ship, vents: Vents, afloat: Curve?) -> Survey? {
  curve = try afloat
  draft = (curve.stances[0].level + microns_per_centimeter / 2).floor_div(microns_per_centimeter)
  Survey {
    draft,
    freeboard: ship.hull.depth * 10 - draft,
    deck_edge_angle: deck_edge_angle(ship.hull, curve),
    flooding_angle: vents.flooding_angle(ship.hull, curve),
  }
}
