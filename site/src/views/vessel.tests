import test_tabs { BrowserTab, css, open_tab, role, wait }
import ../lesson/passage { Passage }

with test_tabs

// From port to starboard, at 20 units to a meter.
fn mouths(tab: BrowserTab) -> List<Text> {
  ["#vent-port", "#vent-starboard"].filter_map(vent => tab.attribute(css(vent), "transform"))
}

test "only Survey and the Yard have vents" {
  tab = open_tab("/")
  for passage in Passage.all {
    tab.click(role(:tab, passage.tab))
    expect tab.count(css(".vent")) == if passage is :survey | :yard { 2 } else { 0 }
    expect tab.is_visible("Vent height") == (passage is :survey | :yard)
  }
}

test "the mouths follow their sliders and the deck, until the passage is started over" {
  tab = open_tab("/?passage=yard")
  first: List<Text> = ["translate(-110.00,-156.00)", "translate(110.00,-156.00)"]
  expect mouths(tab) == first
  tab.type("Vent height", "25")
  tab.type("Vents set in", "5")
  expect mouths(tab) == ["translate(-120.00,-190.00)", "translate(120.00,-190.00)"]
  tab.type("Vent height", "3")
  tab.type("Vents set in", "35")
  tab.type("Deck width", "80")
  tab.type("Depth", "90")
  expect mouths(tab) == ["translate(-10.00,-186.00)", "translate(10.00,-186.00)"]
  tab.click("Start over")
  expect mouths(tab) == first
}

fn physics(tab: BrowserTab) -> List<Text> {
  tab.texts(css("#items dd, #displacement dd, #verdict, #reason"))
    + tab.texts(css(".figures dd"))[..4]
    + [tab.attribute(css("#submerged"), "points") else panic("nothing is hatched")]
}

test "vents change no weight, waterline, arm, verdict, limit or GM" {
  tab = open_tab("/?passage={each("survey", "yard")}")
  tab.type(css("#heel"), "45")
  before = physics(tab)
  tab.type("Vent height", "25")
  tab.type("Vents set in", "35")
  expect physics(tab) == before and tab.count(css("#earlier-curve")) == 0
}

const warning = "A vent is under water. A real ship would be flooding."

test "a vent that's under water is marked and warned of, but no water comes aboard" {
  (side, low_vent) = each((-1, "vent-port"), (1, "vent-starboard"))
  tab = open_tab("/?passage=survey")
  tab.type(css("#heel"), "{37 * side}")
  expect not tab.is_visible(warning) and tab.count(css(".flooding, .alarm")) == 0
  tab.type(css("#heel"), "{38 * side}")
  expect tab.texts(css("#verdict, #warning")) == ["Righting", warning]
  expect tab.attribute(css(".flooding"), "id") == low_vent and tab.count(css(".alarm")) == 1

  tab.click("Let go")
  tab.set_frame_rate(20)
  wait(30s)
  expect tab.texts(css("#verdict, #heel-reading")) == ["Balanced", "0°"]
  expect tab.texts(css("#items .total dd")) == ["1,700 t"]
  expect not tab.is_visible(warning) and tab.count(css(".flooding, .alarm")) == 0
}

test "both vents of an upturned ship are marked, and a sinking ship has no waterline to mark" {
  tab = open_tab("/?passage=yard")
  tab.type(css("#heel"), "180")
  expect tab.is_visible(warning) and tab.count(css(".flooding")) == 2
  tab.type(css("#set-cargo"), "2600")
  expect not tab.is_visible(warning) and tab.count(css(".flooding")) == 0
}

test "a ship without vents is never warned" {
  tab = open_tab("/?passage=load")
  tab.type(css("#heel"), "90")
  expect not tab.is_visible(warning)
}
