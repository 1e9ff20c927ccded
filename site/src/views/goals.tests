import test_tabs { BrowserTab, css, open_tab, wait }
import ../hands { on_laptop, ticked_tabs }

with test_tabs

test "a goal is ticked when it's met, and stays so until the passage is started over" {
  tab = open_tab("/?passage=load")
  tab.type(css("#set-cargo"), "2600")
  wait(1s)
  expect tab.count(css(".done, .finished")) == 0
  tab.type(css("#set-cargo"), "2590")
  wait(1s)
  tab.type(css("#set-cargo"), "100")
  expect tab.count(css(".done, .finished")) == 2
  tab.click("Start over")
  expect tab.count(css(".done, .finished")) == 0
}

fn has_found_heaviest(tab: BrowserTab) -> Bool { tab.count(css(".done"), showing: "heaviest") == 1 }

test "passing over the heaviest cargo doesn't find it" {
  set_time_limit(120s)
  tab = open_tab("/?passage={each("load", "survey")}")
  tab.set_frame_rate(5)
  for cargo in 900..=3000 by 10 {
    tab.type(css("#set-cargo"), "{cargo}")
    wait(100ms)
  }

  wait(5s)
  expect tab.texts(css("#verdict")) == ["Sinking"] and tab.count(css(".done, .finished")) == 0
}

test "starting over within the second leaves nothing ticked" {
  tab = open_tab("/?passage=load")
  tab.type(css("#set-cargo"), "2590")
  wait(500ms)
  tab.click("Start over")
  wait(5s)
  expect tab.count(css(".done, .finished")) == 0
}

test "the heaviest cargo is found after a second, though the ship is heeled meanwhile" {
  (passage, cargo) = each(("load", "2590"), ("survey", "1260"))
  tab = open_tab("/?passage={passage}")
  tab.type(css("#set-cargo"), cargo)
  wait(500ms)
  tab.type(css("#heel"), "40")
  tab.click("Let go")
  wait(450ms)
  expect not has_found_heaviest(tab)
  wait(100ms)
  expect has_found_heaviest(tab)
}

type Step =
  | load_heaviest
  | load_more
  | heel
  | move_vents
  | pause
  | long_pause
  | turn_page
  | start_over

type Steps = List<Step> where it.size <= 7

// What the reader has done in Load or in Survey.
data Progress { is_heaviest: Bool = true, has_moved_vents: Bool = false, is_ticked: Bool = false }

test "whatever is done, the heaviest cargo is ticked just when it has stood for a second" (
  steps: Steps,
) {
  set_time_limit(120s)
  tab = open_tab("/?passage=survey")
  tab.set_frame_rate(2)
  tab.type(css("#set-cargo"), "1260")
  tab.click("Load")
  tab.type(css("#set-cargo"), "2590")
  var here = Progress {}, other = Progress {}, is_in_load = true, stood = 0ms
  for step in steps + [:long_pause] {
    heaviest = if is_in_load { 2590 } else { 1260 }
    match step {
      :load_heaviest | :load_more => {
        here.is_heaviest = step == :load_heaviest
        tab.type(css("#set-cargo"), "{if here.is_heaviest { heaviest } else { heaviest + 10 }}")
      }
      :heel => if tab.is_enabled(css("#heel")) { tab.type(css("#heel"), "30") }
      :move_vents => if not is_in_load {
        here.has_moved_vents = not here.has_moved_vents
        tab.type("Vent height", if here.has_moved_vents { "9" } else { "8" })
      }
      :pause | :long_pause => {
        time = if step == :pause { 400ms } else { 800ms }
        wait(time)
        stood += time
      }
      :turn_page => {
        is_in_load = not is_in_load
        tab.click(if is_in_load { "Load" } else { "Survey" })
        other = replace(edit here, copy other)
        stood = 0ms
      }
      :start_over => {
        tab.click("Start over")
        here = Progress { is_heaviest: false }
      }
    }

    if not here.is_heaviest or here.has_moved_vents { stood = 0ms }
    if stood >= 1s { here.is_ticked = true }
    expect has_found_heaviest(tab) == here.is_ticked
  }
}

test "Shape is ticked once its ship recovers from 95°, and stays so" {
  tab = on_laptop("shape")
  tab.type("Deck width", "140")
  tab.type("Bottom width", "80")
  tab.type("Depth", "84")
  expect tab.texts(css("#outlook")) == ["This ship recovers from any heel short of 95°."]
  expect tab.count(css(".done, .finished")) == 0
  tab.type("Depth", "85")
  expect tab.texts(css("#outlook")) == ["This ship recovers from any heel short of 96°."]
  expect tab.count(css(".done")) == 1 and ticked_tabs(tab) == ["Shape"]
  tab.type("Depth", "70")
  expect tab.texts(css("#outlook")) == ["This ship recovers from any heel short of 78°."]
  expect tab.count(css(".done")) == 1 and ticked_tabs(tab) == ["Shape"]
}

test "the river barge has to recover from 60° itself, and one order doesn't finish the Yard" {
  tab = on_laptop("yard")
  for label in ["Deck width", "Bottom width"] { tab.type(label, "160") }
  tab.type("Depth", "65")
  for label in ["Vee of bottom", "Round of bilge"] { tab.type(label, "0") }
  tab.type(css("#set-cargo"), "3000")
  tab.type("Cargo lifted", "4")
  expect tab.has_text(css("#outlook"), "recovers from any heel short of 60°.")
  expect tab.count(css(".done")) == 0
  tab.type("Cargo lifted", "3")
  expect tab.has_text(css("#outlook"), "recovers from any heel short of 67°.")
  expect tab.count(css(".done")) == 1 and tab.has_text(css(".done"), "river barge")
  expect ticked_tabs(tab).is_empty()
}

test "Survey's tab needs both goals, and starting it over leaves Load as it was" {
  tab = on_laptop("load")
  tab.type(css("#set-cargo"), "2590")
  wait(1.5s)
  tab.click("Survey")
  tab.type(css("#set-cargo"), "1260")
  wait(1.5s)
  expect ticked_tabs(tab) == ["Load"] and tab.count(css(".done")) == 1 and has_found_heaviest(tab)
  tab.type(css("#set-cargo"), "2000")
  tab.type("Vent height", "20")
  tab.type("Vents set in", "30")
  expect ticked_tabs(tab) == ["Load", "Survey"]

  tab.click("Start over")
  expect tab.texts(css(".sliders .reading")) == ["900 t", "0.8 m", "1.0 m"]
  expect ticked_tabs(tab) == ["Load"] and tab.count(css(".done")) == 0
  tab.click("Load")
  expect tab.texts(css(".sliders .reading")) == ["2,590 t"]
  expect ticked_tabs(tab) == ["Load"] and has_found_heaviest(tab)
}

test "a lifeboat fills one of the yard's three orders" {
  tab = open_tab("/?passage=yard")
  expect tab.texts(css("#outlook"))
    == ["This ship recovers from any heel short of 76°. Its vents flood at 38°."]
  for (label, value) in [("Depth", "90"), ("Bottom width", "80"), ("Ballast", "800")] {
    tab.type(label, value)
  }

  tab.type("Cargo lifted", "0")
  expect tab.texts(css("#outlook"))
    == ["This ship rights itself from any angle. Its vents flood at 31°."]
  expect tab.texts(css(".figures dd"))[2] == "never" and tab.count(css("#limit-line")) == 0
  expect tab.count(css(".done")) == 1 and tab.has_text(css(".done"), "lifeboat")
  expect tab.count(css(".finished")) == 0
}

test "a tank brings its own controls and weight, and takes them away again" {
  tab = open_tab("/?passage=yard")
  tab.type("Round of bilge", "0")
  tab.type("Deck width", "120")
  tab.type("Ballast", "70")
  tab.click("Fit a tank")
  tab.type("Tank filled", "35")
  expect tab.texts(css("#items dd")) == ["800 t", "70 t", "399 t", "900 t", "2,169 t"]
  tab.click("Fit a tank")
  expect tab.texts(css("#items dd")) == ["800 t", "70 t", "900 t", "1,770 t"]
  expect not tab.is_visible("Tank filled") and tab.count(css(".pool")) == 0
}
