import test_tabs { css, open_tab }

with test_tabs

test "the weights add up, and the displaced water matches them at every heel" {
  tab = open_tab("/?passage=load")
  tab.type(css("#set-cargo"), "1230")
  expect tab.texts(css("#items div")) == ["Hull 800 t", "Cargo 1,230 t", "Weight 2,030 t"]
  for heel in -180..=180 by 15 {
    tab.type(css("#heel"), "{heel}")
    expect tab.texts(css("#displacement dd")) == ["3,399 t", "1,369 t", "2,030 t"]
    expect tab.texts(css(".force .label")) == ["Buoyancy 2,030 t", "Weight 2,030 t"]
  }
}

test "an overloaded hull is reported as sinking, and floats again when it's lightened" {
  tab = open_tab("/?passage=load")
  tab.type(css("#set-cargo"), "2600")
  expect tab.texts(css("#verdict, .over")) == ["Sinks 1 t over", "Sinking"]
  expect tab.texts(css(".figures dd")) == ["—", "—", "—", "—"]
  expect tab.count(css("#curve, .force")) == 0 and tab.is_disabled(css("#heel"))
  tab.type(css("#set-cargo"), "2590")
  expect tab.texts(css("#verdict")) == ["Balanced"] and tab.count(css("#curve, .force")) == 3
}

test "starting over puts the first ship back" {
  tab = open_tab("/?passage=load")
  tab.type(css("#set-cargo"), "0")
  expect tab.texts(css("#items dd")) == ["800 t", "800 t"] and tab.count(css("#earlier-curve")) == 1
  tab.click("Start over")
  expect tab.value(css("#set-cargo")) == "900" and tab.count(css("#earlier-curve")) == 0
}

test "a hull with exactly nothing in reserve sinks" {
  tab = open_tab("/?passage=yard")
  for label in ["Deck width", "Bottom width"] { tab.type(label, "100") }
  for label in ["Vee of bottom", "Round of bilge"] { tab.type(label, "0") }

  // 10 by 7 by 40 m of seawater weighs 2,870 t.
  tab.type(css("#set-cargo"), "2070")
  expect tab.texts(css("#verdict, .over")) == ["Sinks deck awash", "Sinking"]
}

test "the bar shows each item as its share of what the whole hull displaces" {
  tab = open_tab("/?passage=load")
  whole = tab.bounding_box(css(".bar .capacity")).width
  expect (tab.bounding_box(css(".bar .part-hull")).width / whole).is_near(800.0 / 3399.0, 0.005)
  expect (tab.bounding_box(css(".bar .part-cargo")).width / whole).is_near(900.0 / 3399.0, 0.005)
}
