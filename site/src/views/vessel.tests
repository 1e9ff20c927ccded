import test_tabs { BrowserTab, css, open_tab, role }
import ../lesson/passage { Passage }

with test_tabs

// From port to starboard, at 20 units to a meter.
fn mouths(tab: BrowserTab) -> List<Text> {
  ["#vent-port", "#vent-starboard"].filter_map(vent => tab.attribute(css(vent), "transform"))
}

test "only the Yard has vents" {
  tab = open_tab("/")
  for passage in Passage.all {
    tab.click(role(:tab, passage.tab))
    expect tab.count(css(".vent")) == if passage == :yard { 2 } else { 0 }
    expect tab.is_visible("Vent height") == (passage == :yard)
  }
}

test "the mouths follow their sliders and the deck, until the passage is started over" {
  tab = open_tab("/?passage=yard")
  first: List<Text> = ["translate(-110.00,-156.00)", "translate(110.00,-156.00)"]
  expect mouths(tab) == first
  tab.type("Vent height", "25")
  tab.type("Vents set in", "5")
  expect mouths(tab) == ["translate(-120.00,-190.00)", "translate(120.00,-190.00)"]
  tab.type("Vent height", "3")
  tab.type("Vents set in", "35")
  tab.type("Deck width", "80")
  tab.type("Depth", "90")
  expect mouths(tab) == ["translate(-10.00,-186.00)", "translate(10.00,-186.00)"]
  tab.click("Start over")
  expect mouths(tab) == first
}

fn physics(tab: BrowserTab) -> List<Text> {
  tab.texts(css("#items dd, #displacement dd, #verdict, #reason"))
    + tab.texts(css(".figures dd"))[..4]
    + [tab.attribute(css("#submerged"), "points") else panic("nothing is hatched")]
}

test "vents change no weight, waterline, arm, verdict, limit or GM" {
  tab = open_tab("/?passage=yard")
  tab.type(css("#heel"), "45")
  before = physics(tab)
  tab.type("Vent height", "25")
  tab.type("Vents set in", "35")
  expect physics(tab) == before and tab.count(css("#earlier-curve")) == 0
}
