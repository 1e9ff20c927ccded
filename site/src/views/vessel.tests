import test_tabs { BrowserTab, css, role, wait }
import ../lesson/passage { Passage }
import ../reader { attribute, figure, open_passage, set, verdict_and_heel }

with test_tabs

// From port to starboard, at 20 units to a meter.
fn mouths(tab: BrowserTab) -> List<Text> {
  ["#vent-port", "#vent-starboard"].filter_map(vent => tab.attribute(css(vent), "transform"))
}

test "only Survey and the Yard have vents" {
  tab = open_passage(:heel)
  for passage in Passage.all {
    tab.click(role(:tab, passage.tab))
    expect tab.count(css(".vent")) == if passage is :survey | :yard { 2 } else { 0 }
    expect tab.is_visible("Vent height") == (passage is :survey | :yard)
  }
}

test "the mouths follow their sliders and the deck, until the passage is started over" {
  tab = open_passage(:yard)
  first: List<Text> = ["translate(-110.00,-156.00)", "translate(110.00,-156.00)"]
  expect mouths(tab) == first
  set(tab, vent_height: 25, vent_inset: 5)
  expect mouths(tab) == ["translate(-120.00,-190.00)", "translate(120.00,-190.00)"]
  set(tab, vent_height: 3, vent_inset: 35)
  set(tab, deck_width: 80, depth: 90)
  expect mouths(tab) == ["translate(-10.00,-186.00)", "translate(10.00,-186.00)"]
  tab.click("Start over")
  expect mouths(tab) == first
}

fn physics(tab: BrowserTab) -> List<Text> {
  tab.texts(css("#items dd, #displacement dd, #verdict, #reason"))
    + ["Righting arm", "Strongest", "Stops recovering", "Stiffness"].map(name => figure(tab, name))
    + [attribute(tab, "#submerged", "points")]
}

test "vents change no weight, waterline, arm, verdict, limit or GM" {
  tab = open_passage(each(:survey, :yard))
  set(tab, heel: 45)
  before = physics(tab)
  set(tab, vent_height: 25, vent_inset: 35)
  expect physics(tab) == before and tab.count(css("#earlier-curve")) == 0
}

const warning = "A vent is under water. A real ship would be flooding."

test "a vent that's under water is marked and warned of, but no water comes aboard" {
  (side, low_vent) = each((-1, "vent-port"), (1, "vent-starboard"))
  tab = open_passage(:survey)
  set(tab, heel: 37 * side)
  expect not tab.is_visible(warning) and tab.count(css(".flooding, .alarm")) == 0
  set(tab, heel: 38 * side)
  expect tab.texts(css("#verdict, #warning")) == ["Righting", warning]
  expect tab.attribute(css(".flooding"), "id") == low_vent and tab.count(css(".alarm")) == 1

  tab.click("Let go")
  tab.set_frame_rate(20)
  wait(30s)
  expect verdict_and_heel(tab) == ["Balanced", "0°"]
  expect tab.texts(css("#items .total dd")) == ["1,700 t"]
  expect not tab.is_visible(warning) and tab.count(css(".flooding, .alarm")) == 0
}

test "both vents of an upturned ship are marked, and a sinking ship has no waterline to mark" {
  tab = open_passage(:yard)
  set(tab, heel: 180)
  expect tab.is_visible(warning) and tab.count(css(".flooding")) == 2
  set(tab, cargo: 2600)
  expect not tab.is_visible(warning) and tab.count(css(".flooding")) == 0
}

test "a ship without vents is never warned" {
  tab = open_passage(:load)
  set(tab, heel: 90)
  expect not tab.is_visible(warning)
}
