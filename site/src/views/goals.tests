import test_tabs { css, open_tab }

with test_tabs

test "a goal is ticked when it's met, and stays so until the passage is started over" {
  tab = open_tab("/?passage=load")
  tab.type(css("#set-cargo"), "2600")
  expect tab.count(css(".done, .finished")) == 0
  tab.type(css("#set-cargo"), "2590")
  tab.type(css("#set-cargo"), "100")
  expect tab.count(css(".done, .finished")) == 2
  tab.click("Start over")
  expect tab.count(css(".done, .finished")) == 0
}

test "a lifeboat fills one of the yard's three orders" {
  tab = open_tab("/?passage=yard")
  expect tab.texts(css("#outlook"))
    == ["This ship recovers from any heel short of 76°. Its vents flood at 38°."]
  for (label, value) in [("Depth", "90"), ("Bottom width", "80"), ("Ballast", "800")] {
    tab.type(label, value)
  }

  tab.type("Cargo lifted", "0")
  expect tab.texts(css("#outlook"))
    == ["This ship rights itself from any angle. Its vents flood at 31°."]
  expect tab.texts(css(".figures dd"))[2] == "never" and tab.count(css("#limit-line")) == 0
  expect tab.count(css(".done")) == 1 and tab.has_text(css(".done"), "lifeboat")
  expect tab.count(css(".finished")) == 0
}

test "a tank brings its own controls and weight, and takes them away again" {
  tab = open_tab("/?passage=yard")
  tab.type("Round of bilge", "0")
  tab.type("Deck width", "120")
  tab.type("Ballast", "70")
  tab.click("Fit a tank")
  tab.type("Tank filled", "35")
  expect tab.texts(css("#items dd")) == ["800 t", "70 t", "399 t", "900 t", "2,169 t"]
  tab.click("Fit a tank")
  expect tab.texts(css("#items dd")) == ["800 t", "70 t", "900 t", "1,770 t"]
  expect not tab.is_visible("Tank filled") and tab.count(css(".pool")) == 0
}
