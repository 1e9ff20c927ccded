import test_tabs { BrowserTab, css, wait }
import ../reader { figure, heel_reading, on_laptop, open_passage, set, weights }

with test_tabs

test "a tank brings its own controls and weight, and takes them away again" {
  tab = open_passage(:yard)
  set(tab, rounding: 0)
  set(tab, deck_width: 120, ballast: 70)
  tab.click("Fit a tank")
  set(tab, fill: 35)
  expect weights(tab)
    == ["Hull 800 t", "Ballast 70 t", "Tank 399 t", "Cargo 900 t", "Weight 2,169 t"]
  tab.click("Fit a tank")
  expect weights(tab) == ["Hull 800 t", "Ballast 70 t", "Cargo 900 t", "Weight 1,770 t"]
  expect not tab.is_visible("Tank filled") and tab.count(css(".pool")) == 0
}

// The weight, and then the tank's fill and dividers.
fn tank_readings(tab: BrowserTab) -> List<Text> {
  tab.texts(css("#items .total dd"))
    + tab.texts(css("#set-fill + .reading, #set-dividers + .reading"))
}

test "a tank that's taken out comes back as it was, until the yard is started over" {
  tab = open_passage(:yard)
  tab.click("Fit a tank")
  set(tab, fill: 80, dividers: 3)
  tab.click("Frozen")
  expect tank_readings(tab) == ["2,540 t", "80%", "3"]

  tab.click("Fit a tank")
  expect tank_readings(tab) == ["1,700 t"] and tab.count(css("#earlier-curve, .pool")) == 0
  tab.click("Fit a tank")
  expect tank_readings(tab) == ["2,540 t", "80%", "3"] and tab.is_checked("Frozen")

  tab.click("Fit a tank")
  tab.click("Start over")
  tab.click("Fit a tank")
  expect tank_readings(tab) == ["2,225 t", "50%", "0"] and not tab.is_checked("Frozen")
}

test "a step of cargo leaves a held ship held, and its figures follow" {
  tab = on_laptop(:yard)
  set(tab, heel: 30)
  expect figure(tab, "Righting arm") == "1.042 m"
  tab.click("+10 t of cargo")
  wait(3s)
  expect heel_reading(tab) == "30° starboard" and tab.is_enabled("Let go")
  expect tab.texts(css(".force .label")) == ["Buoyancy 1,710 t", "Weight 1,710 t"]
  expect figure(tab, "Righting arm") == "1.032 m"
  expect figure(tab, "Stiffness") == "1.66 m" and figure(tab, "Draft") == "3.77 m"
}
