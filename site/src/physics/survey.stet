// What a surveyor finds on a ship with vents.
must only panic explicitly

import ./curve { Curve, Degrees, curve_of, outlook_of, peak_of }
import ./ship { Ship }
import ./stance { capacity_of, float, metacentric_height }
import ./vents { Vents, deck_edge_angle }

const microns_per_centimeter = 10_000

// A figure is a whole number of the last place that's shown, so it's judged just as it reads.
pub type Measure = millimeter_radians | millimeters | centimeters | degrees

pub table Check | label: Str                 | least: Int | measure: Measure {
  area_to_30    | "Area from 0° to 30°"      | 55         | :millimeter_radians
  area_to_40    | "Area from 0° to 40°"      | 90         | :millimeter_radians
  area_30_to_40 | "Area from 30° to 40°"     | 30         | :millimeter_radians
  longest_arm   | "Longest arm from 30° on"  | 200        | :millimeters
  peak_angle    | "Angle of the longest arm" | 25         | :degrees
  stiffness     | "GM"                       | 15         | :centimeters
}

// The draft and the freeboard are the upright ship's, in centimeters.
pub type Survey {
  pub readonly vents: Vents,
  pub readonly draft: Int,
  pub readonly freeboard: Int,
  pub readonly deck_edge_angle: Degrees,
  pub readonly flooding_angle: Degrees,
  // These stop at the flooding angle, so no check can count an arm beyond it.
  arms: List<Int>,
  // GM, in centimeters.
  stiffness: Int,
}
  claim @arms.size == @flooding_angle + 1
  claim every arm in @arms { -40_000 <= arm <= 40_000 }

// `maybe_curve` is the ship's own curve. Returns none if the ship sinks.
pub fn survey_of(ship: Ship, vents: Vents, maybe_curve: Curve?) -> Survey? {
  claim (result is none) == (maybe_curve is none or ship.weight() >= capacity_of(ship.hull))
  claim if result is some(found) and maybe_curve is some(curve) {
    found.vents == vents
      and found.flooding_angle == vents.flooding_angle(ship.hull, curve)
      and found.deck_edge_angle == deck_edge_angle(ship.hull, curve)
      and (every degrees, arm in found.arms { arm == curve.stances[degrees].righting_arm() })
      and (found.draft * 10_000 - curve.stances[0].level).abs() <= 5_000
      and found.draft + found.freeboard == ship.hull.depth * 10
  }

  claim if result is some(found) {
    metacentric_height(ship) is some(height)
      and (F64(found.stiffness) - height * 100.0).abs() <= 0.501
  }

  curve = try maybe_curve
  draft = (curve.stances[0].level + microns_per_centimeter / 2).floor_div(microns_per_centimeter)
  flooding_angle = vents.flooding_angle(ship.hull, curve)
  stiffness = try metacentric_height(ship)
  Survey {
    vents,
    draft,
    freeboard: ship.hull.depth * 10 - draft,
    deck_edge_angle: deck_edge_angle(ship.hull, curve),
    flooding_angle,
    arms: curve.arms()[..=flooding_angle],
    stiffness: nearest(stiffness * 100.0),
  }
}

fn nearest(amount: F64) -> Int {
  claim (F64(result) - amount).abs() <= 0.501

  if not (amount.abs() <= 1e9) { panic("no figure is so large") }
  amount.round().to_int() else never
}

// Returns none for a dash.
pub fn Survey.figure(self, check: Check) -> Int? {
  claim (result is none) == match check {
    :longest_arm => @flooding_angle < 30
    :peak_angle => every arm in @arms { arm <= 0 }
    else => false
  }

  claim if check == :longest_arm and result is some(longest) {
    (every degrees in 30..=@flooding_angle { @arms[degrees] <= longest })
      and any degrees in 30..=@flooding_angle { @arms[degrees] == longest }
  }

  claim if check == :peak_angle and result is some(peak) {
    (every arm in @arms { arm <= @arms[peak] })
      and every earlier in 0..peak { @arms[earlier] < @arms[peak] }
  }

  claim if check == :area_to_30 { result is some(area) and is_area(area, 0, 30, @arms) }
  claim if check == :area_to_40 { result is some(area) and is_area(area, 0, 40, @arms) }
  claim if check == :area_30_to_40 { result is some(area) and is_area(area, 30, 40, @arms) }
  claim if check == :stiffness { result == @stiffness }

  match check {
    :area_to_30 => area_between(0, 30, @arms)
    :area_to_40 => area_between(0, 40, @arms)
    :area_30_to_40 => area_between(30, 40, @arms)
    :longest_arm => if @flooding_angle < 30 { none } else { @arms[30..].max() }
    :peak_angle => peak_of(@arms)
    :stiffness => @stiffness
  }
}

// Each degree is π/180 wide, and as high as the mean of the arms at its two ends.
spec fn is_area(shown: Int, from: Degrees, to: Degrees, arms: [Int]) -> Bool {
  doubled =
    range_list(from, min(to, arms.size - 1)).sum(degrees => arms[degrees] + arms[degrees + 1])
  (shown * 360_000_000_000 - doubled * 3_141_592_654).abs() <= 181_000_000_000
}

// The area under straight lines from arm to arm, as far as the arms go.
fn area_between(from: Degrees, to: Degrees, arms: [Int]) -> Int {
  proved require every arm in arms { -40_000 <= arm <= 40_000 }
  claim is_area(result, from, to, arms)
  claim if arms.size - 1 <= from { result == 0 }
  claim if result > 0 {
    any degrees, arm in arms { degrees <= to and arm > 0 }
  }

  var doubled = 0
  for degrees in from..min(to, arms.size - 1) {
    invariant doubled.abs() <= (degrees - from) * 80_000
    invariant doubled == range_list(from, degrees).sum(passed => arms[passed] + arms[passed + 1])

    doubled += arms[degrees] + arms[degrees + 1]
  }

  halved_in_radians(doubled)
}

fn halved_in_radians(doubled: Int) -> Int {
  proved require doubled.abs() <= 180 * 80_000
  claim (result * 360_000_000_000 - doubled * 3_141_592_654).abs() <= 181_000_000_000

  nearest((F64(doubled) / 2.0).to_radians())
}

// Here and below, a ship that sinks has no survey.
pub fn Check.is_passed_by(self, survey: Survey?) -> Bool {
  survey?.figure(self) is some(figure) and figure >= @least
}

pub fn failures(survey: Survey?) -> Int { Check.all.count(check => not check.is_passed_by(survey)) }

pub fn passes(survey: Survey?) -> Bool {
  claim result
    == (survey is some(found)
      and reaches(found.figure(:area_to_30), 55)
      and reaches(found.figure(:area_to_40), 90)
      and reaches(found.figure(:area_30_to_40), 30)
      and reaches(found.figure(:longest_arm), 200)
      and reaches(found.figure(:peak_angle), 25)
      and reaches(found.figure(:stiffness), 15))

  failures(survey) == 0
}

spec fn reaches(figure: Int?, least: Int) -> Bool { figure is some(shown) and shown >= least }

// A reader who's told the flooding angle, and heels the ship, is warned there and not before.
pub proof fn flooding_angle_agrees_with_warning(ship: Ship, vents: Vents, degrees: Degrees) {
  require curve_of(ship) returns _, survey_of(ship, vents, curve_of(ship)) returns _
  require float(ship, F64(degrees)) returns _

  claim if survey_of(ship, vents, curve_of(ship)) is some(found)
      and degrees <= found.flooding_angle {
    float(ship, F64(degrees)) is some(stance)
      and vents.are_flooding(ship.hull, stance) == (degrees == found.flooding_angle)
  }
}

// A crew that trusts a pass is never in a ship that sinks, that ships water by 30°, or that can't
// stay upright.
pub proof fn a_pass_is_no_false_comfort(ship: Ship, vents: Vents, degrees: Degrees) {
  require curve_of(ship) returns _, survey_of(ship, vents, curve_of(ship)) returns _
  require passes(survey_of(ship, vents, curve_of(ship))), degrees <= 30
  require float(ship, F64(degrees)) returns _

  claim float(ship, F64(degrees)) is some(stance) and not vents.are_flooding(ship.hull, stance)
  claim outlook_of(curve_of(ship)) is not :overturns

  if curve_of(ship) is some(curve) and survey_of(ship, vents, curve_of(ship)) is some(found) {
    prove area_between(0, 30, found.arms) > 0
    prove any righting in 0..=30 { curve.arms()[righting] > 0 }
  }
}
