import test_tabs { BrowserTab, css, open_tab }
import ./controls { in_yard, outlook }

with test_tabs

const first_hull = [130, 120, 70, 5, 20]

fn column(tab: BrowserTab, number: Int) -> List<Text> {
  tab.texts(css(".checks tbody tr > :nth-child({number})"))
}

// Without their units.
fn figures(tab: BrowserTab) -> Text {
  column(tab, 2).map(figure => "{figure.cut(' ').0}").join(" ")
}

fn results(tab: BrowserTab) -> Text { column(tab, 4).join(" ") }
fn summing_up(tab: BrowserTab) -> Text { tab.texts(css("#summing-up")).join("") }
fn freeboard(tab: BrowserTab) -> Text { tab.texts(css(".figures dd"))[5] }
fn flooding_angle(tab: BrowserTab) -> Text { tab.texts(css(".figures dd"))[7] }

fn has_met(tab: BrowserTab, goal: Str) -> Bool {
  tab.texts(css(".done")).any(done => done.contains(goal))
}

fn move_vents(tab: BrowserTab, height: Int, inset: Int) {
  tab.type("Vent height", "{height}")
  tab.type("Vents set in", "{inset}")
}

test "a ship with its deck almost awash rights itself from any angle, and passes only on GM" {
  tab = in_yard(first_hull, 2590, 0)
  expect freeboard(tab) == "0.02 m"
  expect outlook(tab) == "This ship rights itself from any angle. Its vents flood at 5°."
  expect results(tab) == "Fail Fail Fail Fail Fail Pass" and not has_met(tab, "lifeboat")
}

test "a lifeboat that passes fills its order" {
  tab = in_yard([150, 80, 90, 0, 0], 0, 0)
  tab.type("Ballast", "800")
  expect flooding_angle(tab) == "47°" and summing_up(tab) == "Passes the survey."
  expect has_met(tab, "lifeboat")
}

test "the river barge is exempt" {
  tab = in_yard([160, 160, 65, 0, 0], 3000, 0)
  expect flooding_angle(tab) == "11°" and summing_up(tab) == "Fails 5 of 6 checks."
  expect has_met(tab, "river barge, exempt")
}

test "the deck cargo's order waits until its vents are moved, and it passes" {
  tab = in_yard([160, 160, 75, 0, 0], 1000, 43)
  tab.type("Ballast", "400")
  tab.click("Fit a tank")
  tab.type(css("#set-dividers"), "4")
  expect flooding_angle(tab) == "28°" and results(tab) == "Pass Pass Fail Fail Pass Pass"
  expect not has_met(tab, "on deck")
  move_vents(tab, 20, 30)
  expect flooding_angle(tab) == "41°" and summing_up(tab) == "Passes the survey."
  expect has_met(tab, "on deck")
}

test "an area of about 0.0549 reads as 0.055, and passes" {
  tab = in_yard(first_hull, 830, 62)
  expect tab.texts(css(".checks tbody tr"))[0] == "Area from 0° to 30° 0.055 m·rad 0.055 m·rad Pass"
  expect summing_up(tab) == "Passes the survey."
}

test "a top-heavy ship fails everything, and turns over before its vents matter" {
  tab = in_yard(first_hull, 900, 70)
  expect figures(tab) == "−0.027 −0.037 −0.011 −0.017 — −0.44"
  expect summing_up(tab) == "Fails 6 of 6 checks."
  expect outlook(tab) == "This ship can’t stay upright at all."
  tab.type("Cargo lifted", "66")
  expect outlook(tab).ends_with("and turns over from 37°.") and flooding_angle(tab) == "38°"
}

test "loose water fails a ship on GM alone, and one divider mends that" {
  tab = in_yard(first_hull, 900, 10)
  tab.click("Fit a tank")
  move_vents(tab, 25, 35)
  expect flooding_angle(tab) == "51°" and figures(tab) == "0.060 0.124 0.065 0.380 37° 0.09"
  expect results(tab) == "Pass Pass Pass Pass Pass Fail"
  tab.type(css("#set-dividers"), "1")

  // The ticket says 1.79 m. But frozen, GM is 1.82 m, and a divider leaves a quarter of the 1.73 m
  // that the loose water costs. README.md has the question.
  expect column(tab, 2)[5] == "1.39 m" and summing_up(tab) == "Passes the survey."
}

test "the survey's GM reads the same as the one above the chart" {
  tab = open_tab("/?passage=yard")
  for lift in 55..=70 {
    tab.type("Cargo lifted", "{lift}")
    expect column(tab, 2)[5] == tab.texts(css(".figures dd"))[3]
  }
}

test "the widest figures fit a small phone, and the narrowest column beside the scene" {
  tab = in_yard(first_hull, 900, 70)
  tab.resize(each(320, 900), 740)
  expect not tab.overflows_horizontally(css("html, .checks, .figures"))
}
