import test_tabs { BrowserTab, css, wait }
import ../reader { figure, is_ticked, open_passage, outlook, set, summing_up }

with test_tabs

fn column(tab: BrowserTab, heading: Str) -> List<Text> {
  place = tab.texts(css(".checks thead th")).find(heading) else panic("no column is {heading}")
  tab.texts(css(".checks tbody tr > :nth-child({place + 1})"))
}

fn survey_figure(tab: BrowserTab, check: Str) -> Text {
  column(tab, "Figure")[column(tab, "Check").find(check) else panic("no check is {check}")]
}

// These two give a whole column, in the order that the first test shows. Units are left out.
fn survey_figures(tab: BrowserTab) -> Text {
  column(tab, "Figure").map(shown => "{shown.cut(' ').0}").join(" ")
}

fn results(tab: BrowserTab) -> Text { column(tab, "Result").join(" ") }

test "Survey comes between Dividers and the Yard, and opens on a ship that passes" {
  tab = open_passage(:dividers)
  tab.click("Next: Survey")
  expect tab.is_visible("Passage 7 of 8") and tab.is_visible("Next: Yard")
  expect tab.texts(css(".sliders .reading")) == ["900 t", "0.8 m", "1.0 m"]
  expect figure(tab, "Draft") == "3.75 m" and figure(tab, "Freeboard") == "3.25 m"
  expect figure(tab, "Deck edge under") == "at 28°" and figure(tab, "Flooding angle") == "38°"
  expect tab.texts(css(".checks tbody tr")) == [
    "Area from 0° to 30° 0.470 m·rad 0.055 m·rad Pass",
    "Area from 0° to 40° 0.748 m·rad 0.090 m·rad Pass",
    "Area from 30° to 40° 0.279 m·rad 0.030 m·rad Pass",
    "Longest arm from 30° on 2.112 m 0.200 m Pass",
    "Angle of the longest arm 38° 25° Pass",
    "GM 3.26 m 0.15 m Pass",
  ]
  expect summing_up(tab) == "Passes the survey." and tab.count(css(".done")) == 0
  expect outlook(tab) == "This ship recovers from any heel short of 114°. Its vents flood at 38°."
}

test "1,260 t is the heaviest cargo that passes" {
  tab = open_passage(:survey)
  set(tab, cargo: 1250)
  wait(1s)
  expect summing_up(tab) == "Passes the survey."
  set(tab, cargo: 1270)
  wait(1s)
  expect figure(tab, "Flooding angle") == "31°"
    and survey_figure(tab, "Area from 30° to 40°") == "0.028 m·rad"
  expect summing_up(tab) == "Fails 1 of 6 checks." and tab.count(css(".done")) == 0
  set(tab, cargo: 1260)
  wait(1s)
  expect figure(tab, "Flooding angle") == "32°"
    and survey_figures(tab) == "0.429 0.485 0.057 1.656 32° 3.01"
  expect summing_up(tab) == "Passes the survey."
  expect is_ticked(tab, "heaviest") and not is_ticked(tab, "2,000 t")
}

fn expect_deep_laden(tab: BrowserTab) {
  expect figure(tab, "Stops recovering") == "at 145°"
  expect figure(tab, "Freeboard") == "1.13 m" and figure(tab, "Deck edge under") == "at 10°"
}

test "2,000 t passes once the vents are moved, whatever the heel" {
  tab = open_passage(:survey)
  set(tab, cargo: 2000)
  set(tab, heel: each(0, -120))
  expect figure(tab, "Flooding angle") == "19°"
    and survey_figures(tab) == "0.142 0.142 0.000 — 19° 2.74"
  expect summing_up(tab) == "Fails 3 of 6 checks." and tab.count(css(".done")) == 0
  expect_deep_laden(tab)
  set(tab, vent_height: 20, vent_inset: 30)
  expect figure(tab, "Flooding angle") == "33°"
    and survey_figures(tab) == "0.303 0.351 0.048 0.925 33° 2.74"
  expect summing_up(tab) == "Passes the survey."
  expect is_ticked(tab, "2,000 t")
  wait(1s)
  expect not is_ticked(tab, "heaviest")
  expect_deep_laden(tab)
}

test "a ship that floods at exactly 30° has an arm there, but no area beyond" {
  tab = open_passage(:survey)
  set(tab, cargo: 2300, vent_height: 25, vent_inset: 35)
  expect figure(tab, "Flooding angle") == "30°"
    and survey_figures(tab) == "0.213 0.213 0.000 0.579 30° 2.68"
  expect results(tab) == "Pass Pass Fail Pass Pass Pass"
}

test "a ship that sinks has only dashes, and fails" {
  tab = open_passage(:survey)
  set(tab, cargo: 2600, vent_height: 25, vent_inset: 35)
  for name in ["Draft", "Freeboard", "Deck edge under", "Flooding angle"] {
    expect figure(tab, name) == "—"
  }

  expect survey_figures(tab) == "— — — — — —" and results(tab) == "Fail Fail Fail Fail Fail Fail"
  expect outlook(tab) == "This ship sinks." and summing_up(tab) == "Fails the survey: it sinks."
}

test "a ship with its deck almost awash rights itself from any angle, and passes only on GM" {
  tab = open_passage(:yard)
  set(tab, cargo: 2590, lift: 0)
  expect figure(tab, "Freeboard") == "0.02 m"
  expect outlook(tab) == "This ship rights itself from any angle. Its vents flood at 5°."
  expect results(tab) == "Fail Fail Fail Fail Fail Pass" and not is_ticked(tab, "lifeboat")
}

test "a lifeboat that passes fills its order" {
  tab = open_passage(:yard)
  set(tab, deck_width: 150, bottom_width: 80, depth: 90, rise: 0, rounding: 0)
  set(tab, cargo: 0, lift: 0, ballast: 800)
  expect figure(tab, "Flooding angle") == "47°" and summing_up(tab) == "Passes the survey."
  expect is_ticked(tab, "lifeboat")
}

test "the river barge is exempt" {
  tab = open_passage(:yard)
  set(tab, deck_width: 160, bottom_width: 160, depth: 65, rise: 0, rounding: 0)
  set(tab, cargo: 3000, lift: 0)
  expect figure(tab, "Flooding angle") == "11°" and summing_up(tab) == "Fails 5 of 6 checks."
  expect is_ticked(tab, "river barge, exempt")
}

test "the deck cargo's order waits until its vents are moved, and it passes" {
  tab = open_passage(:yard)
  set(tab, deck_width: 160, bottom_width: 160, depth: 75, rise: 0, rounding: 0)
  set(tab, cargo: 1000, lift: 43, ballast: 400)
  tab.click("Fit a tank")
  set(tab, dividers: 4)
  expect figure(tab, "Flooding angle") == "28°" and results(tab) == "Pass Pass Fail Fail Pass Pass"
  expect not is_ticked(tab, "on deck")
  set(tab, vent_height: 20, vent_inset: 30)
  expect figure(tab, "Flooding angle") == "41°" and summing_up(tab) == "Passes the survey."
  expect is_ticked(tab, "on deck")
}

test "an area of about 0.0549 reads as 0.055, and passes" {
  tab = open_passage(:yard)
  set(tab, cargo: 830, lift: 62)
  expect tab.texts(css(".checks tbody tr"))[0] == "Area from 0° to 30° 0.055 m·rad 0.055 m·rad Pass"
  expect summing_up(tab) == "Passes the survey."
}

test "a top-heavy ship fails everything, and turns over before its vents matter" {
  tab = open_passage(:yard)
  set(tab, cargo: 900, lift: 70)
  expect survey_figures(tab) == "−0.027 −0.037 −0.011 −0.017 — −0.44"
  expect summing_up(tab) == "Fails 6 of 6 checks."
  expect outlook(tab) == "This ship can’t stay upright at all."
  set(tab, lift: 66)
  expect outlook(tab).ends_with("and turns over from 37°.")
    and figure(tab, "Flooding angle") == "38°"
}

test "loose water fails a ship on GM alone, and one divider mends that" {
  tab = open_passage(:yard)
  set(tab, cargo: 900, lift: 10)
  tab.click("Fit a tank")
  set(tab, vent_height: 25, vent_inset: 35)
  expect figure(tab, "Flooding angle") == "51°"
    and survey_figures(tab) == "0.060 0.124 0.065 0.380 37° 0.09"
  expect results(tab) == "Pass Pass Pass Pass Pass Fail"
  set(tab, dividers: 1)

  // Frozen, GM is 1.82 m. Loose water costs 1.73 m, and one divider cuts that to a quarter.
  expect survey_figure(tab, "GM") == "1.39 m" and summing_up(tab) == "Passes the survey."
}

test "the survey's GM reads the same as the one above the chart" {
  tab = open_passage(:yard)
  for lift in 55..=70 {
    set(tab, lift: lift)
    expect survey_figure(tab, "GM") == figure(tab, "Stiffness")
  }
}

test "the widest figures fit a small phone, and the narrowest column beside the scene" {
  tab = open_passage(:yard)
  set(tab, cargo: 900, lift: 70)
  tab.resize(each(320, 900), 740)
  expect not tab.overflows_horizontally(css("html, .checks, .figures"))
}
