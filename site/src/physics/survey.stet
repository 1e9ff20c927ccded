// What a surveyor finds on a ship with vents.
must only panic explicitly

import ./curve { Curve, Degrees, peak_of }
import ./ship { Ship }
import ./stance { metacentric_height }
import ./vents { Vents, deck_edge_angle }

const microns_per_centimeter = 10_000

// A figure is a whole number of the last place that's shown, so it's judged just as it reads.
pub type Measure = millimeter_radians | millimeters | centimeters | degrees

pub table Check | label: Str                 | least: Int | measure: Measure {
  area_to_30    | "Area from 0° to 30°"      | 55         | :millimeter_radians
  area_to_40    | "Area from 0° to 40°"      | 90         | :millimeter_radians
  area_30_to_40 | "Area from 30° to 40°"     | 30         | :millimeter_radians
  longest_arm   | "Longest arm from 30° on"  | 200        | :millimeters
  peak_angle    | "Angle of the longest arm" | 25         | :degrees
  stiffness     | "GM"                       | 15         | :centimeters
}

// The draft and the freeboard are the upright ship's, in centimeters.
pub type Survey {
  pub readonly vents: Vents,
  pub readonly draft: Int,
  pub readonly freeboard: Int,
  pub readonly deck_edge_angle: Degrees,
  pub readonly flooding_angle: Degrees,
  // These stop at the flooding angle, so no check can count an arm beyond it.
  arms: List<Int>,
  // GM, in centimeters.
  stiffness: Int,
}

// `afloat` is the ship's own curve. Returns none if the ship sinks.
pub fn survey_of(ship: Ship, vents: Vents, afloat: Curve?) -> Survey? {
  curve = try afloat
  draft = (curve.stances[0].level + microns_per_centimeter / 2).floor_div(microns_per_centimeter)
  flooding_angle = vents.flooding_angle(ship.hull, curve)
  stiffness = try metacentric_height(ship)
  Survey {
    vents,
    draft,
    freeboard: ship.hull.depth * 10 - draft,
    deck_edge_angle: deck_edge_angle(ship.hull, curve),
    flooding_angle,
    arms: curve.arms()[..=flooding_angle],
    stiffness: nearest(stiffness * 100.0),
  }
}

fn nearest(amount: F64) -> Int { amount.round().to_int() else panic("every figure is finite") }

// Returns none for a dash.
pub fn Survey.figure(self, check: Check) -> Int? {
  match check {
    :area_to_30 => area_between(0, 30, @arms)
    :area_to_40 => area_between(0, 40, @arms)
    :area_30_to_40 => area_between(30, 40, @arms)
    :longest_arm => if @flooding_angle < 30 { none } else { @arms[30..].max() }
    :peak_angle => peak_of(@arms)
    :stiffness => @stiffness
  }
}

// The area under straight lines from arm to arm, as far as the arms go.
fn area_between(from: Degrees, to: Degrees, arms: [Int]) -> Int {
  var doubled = 0
  for degrees in from..min(to, arms.size - 1) { doubled += arms[degrees] + arms[degrees + 1] }
  nearest((F64(doubled) / 2.0).to_radians())
}

// Here and below, a ship that sinks has no survey.
pub fn Check.is_passed_by(self, afloat: Survey?) -> Bool {
  afloat?.figure(self) is some(figure) and figure >= @least
}

pub fn failures(afloat: Survey?) -> Int { Check.all.count(check => not check.is_passed_by(afloat)) }

pub fn passes(afloat: Survey?) -> Bool { failures(afloat) == 0 }
