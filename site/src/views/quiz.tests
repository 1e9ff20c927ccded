import test_tabs { BrowserTab, css, role, wait }
import ../lesson/passage { Passage }
import ../reader {
  click_along, figure, figures, heel_reading, on_laptop, open_passage, outlook, set, ticked_tabs,
  verdict_and_heel, weights,
}

with test_tabs

fn try_guess(passage: Passage, action: Str, degrees: Int) -> BrowserTab {
  tab = open_passage(passage)
  tab.set_frame_rate(20)
  set(tab, guess: degrees)
  tab.click(action)
  tab
}

test "a hopeful guess capsizes the ship" {
  tab = try_guess(:cargo, "Lift the cargo 5 m", 70)
  expect tab.is_focused(css("#result"))
    and tab.texts(css("#result > *")) == [
      "With that change, it stops recovering at 54°.",
      "You said 70°, which is 16° too hopeful. Released there, it turns over.",
    ]
  wait(1.6s)
  expect verdict_and_heel(tab) == ["Capsizing", "70° starboard"]
  wait(20s)
  expect heel_reading(tab) == "180°"
}

test "a cautious guess brings the ship back" {
  tab = try_guess(:cargo, "Lift the cargo 5 m", 53)
  expect tab.has_text(css("#result"), "1° too cautious. Released there, it comes back.")
  wait(25s)
  expect verdict_and_heel(tab) == ["Balanced", "0°"]
}

test "the ship can't be changed until the guess is tried, and the result then stands" {
  tab = open_passage(:cargo)
  expect tab.count(css(".sliders, .knob")) == 0 and tab.count(css(".plan")) == 1
  tab.click("Lift the cargo 5 m")
  expect tab.count(css(".sliders, .knob")) == 2 and tab.count(css(".plan")) == 0
  set(tab, lift: 30)
  expect figure(tab, "Stops recovering") == "at 76°" and tab.has_text(css("#result"), "at 54°")
}

test "starting over in the middle of a trial stops it, and asks again" {
  tab = try_guess(:cargo, "Lift the cargo 5 m", 120)
  wait(1s)
  tab.click("Start over")
  wait(5s)
  expect heel_reading(tab) == "0°" and tab.is_visible("Lift the cargo 5 m")
}

test "while there's a question, pressing the chart moves the guess" {
  tab = open_passage(:cargo)
  tab.point_at(css("#chart"), tab.bounding_box(css("#chart")).width / 4.0, 20.0)
  tab.pointer_down()
  tab.pointer_up()
  expect tab.value(css("#guess")) == "45" and tab.attribute(css("#guess-line"), "x1") == "25.00%"
  expect heel_reading(tab) == "0°"
}

test "once the guess is tried, pressing the chart holds the ship, and leaves the guess" {
  tab = on_laptop(:cargo)
  tab.set_frame_rate(20)
  click_along(tab, "#chart", 0.25)
  tab.click("Lift the cargo 5 m")
  report = "You said 45°, which is 9° too cautious. Released there, it comes back."
  expect tab.texts(css("#result span")) == [report]
  wait(25s)
  expect verdict_and_heel(tab) == ["Balanced", "0°"]
  click_along(tab, "#chart", 0.5)
  wait(2s)
  expect verdict_and_heel(tab) == ["Capsizing", "90° starboard"]
  expect tab.texts(css("#result span")) == [report]
  expect tab.attribute(css("#guess-line"), "x1") == "25.00%"
}

test "thawing the tank costs range, and changes no weight" {
  tab = open_passage(:tank)
  lines: List<Text> = ["Hull 800 t", "Tank 535 t", "Cargo 800 t", "Weight 2,135 t"]
  expect weights(tab) == lines and tab.count(css(".ice")) == 1
  expect figure(tab, "Stops recovering") == "at 62°"
  frozen_figures = figures(tab)
  tab.click("Thaw the tank")
  expect weights(tab) == lines and tab.count(css(".ice")) == 0
  expect tab.has_text(css("#result"), "at 43°")
  tab.click("Frozen")
  expect figures(tab) == frozen_figures
}

test "a full tank falls short of the dashed curve, says why, and is no different frozen" {
  tab = open_passage(:tank)
  expect not tab.has_text(css("article"), "nearer the sea")
  tab.click("Thaw the tank")
  expect tab.has_text(css("article"), "the added water sets the deck nearer the sea")
  expect tab.is_visible("Freeze the full tank,")

  set(tab, fill: 100)
  thawed = tab.attribute(css("#curve"), "points")
  expect figure(tab, "Stops recovering") == "at 48°"
  tab.click("Frozen")
  expect tab.count(css(".ice")) == 1 and tab.attribute(css("#curve"), "points") == thawed
}

test "two dividers make three pools, and win back some of the range" {
  tab = open_passage(:dividers)
  expect tab.count(css(".pool")) == 1 and tab.count(css(".plan")) == 2
  tab.click("Fit two dividers")
  expect tab.count(css(".pool")) == 3 and tab.has_text(css("#result"), "at 56°")
  set(tab, dividers: 5)
  expect tab.count(css(".pool")) == 6
}

test "the logbook lists the guesses that were tried, in the lesson's order" {
  tab = try_guess(:dividers, "Fit two dividers", 56)
  tab.click("Cargo")
  set(tab, guess: 40)
  tab.click("Lift the cargo 5 m")
  tab.click("Dividers")
  expect tab.texts(css(".logbook tbody tr"))
    == ["Cargo 40° 54° 14° too cautious", "Dividers 56° 56° exactly right"]
}

test "starting one question over forgets its guess and its tick, and keeps the others'" {
  tab = on_laptop(:cargo)
  for (passage, guess, action) in [
    ("Cargo", 40, "Lift the cargo 5 m"),
    ("Tank", 43, "Thaw the tank"),
    ("Dividers", 60, "Fit two dividers"),
  ] {
    tab.click(role(:tab, passage))
    set(tab, guess: guess)
    tab.click(action)
  }

  expect ticked_tabs(tab) == ["Cargo", "Tank", "Dividers"]
  expect tab.count(css(".logbook tbody tr")) == 3
  tab.click(role(:tab, "Cargo"))
  tab.click("Start over")
  expect tab.value(css("#guess")) == "114" and ticked_tabs(tab) == ["Tank", "Dividers"]
  tab.click(role(:tab, "Dividers"))
  expect tab.texts(css(".logbook tbody tr"))
    == ["Tank 43° 43° exactly right", "Dividers 60° 56° 4° too hopeful"]
}

test "cargo that's lifted too high makes the ship fall from upright, and loll" {
  tab = try_guess(:cargo, "Lift the cargo 5 m", 0)
  wait(2s)
  set(tab, lift: 65)
  wait(60s)
  expect outlook(tab)
    == "This ship won’t stand upright. It lolls at about 17°, and turns over from 38°."
  expect figure(tab, "Stops recovering") == "lolls at 17°"
  expect verdict_and_heel(tab) == ["Balanced", "17° starboard"]
}
