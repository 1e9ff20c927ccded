import test_tabs { css, wait }
import ../lesson/passage { Passage }
import ../reader { figure, is_ticked, on_laptop, open_passage, outlook, set, ticked_tabs }

with test_tabs

test "a goal is ticked when it's met, and stays so until the passage is started over" {
  tab = open_passage(:load)
  set(tab, cargo: 2600)
  wait(1s)
  expect tab.count(css(".done, .finished")) == 0
  set(tab, cargo: 2590)
  wait(1s)
  set(tab, cargo: 100)
  expect tab.count(css(".done, .finished")) == 2
  tab.click("Start over")
  expect tab.count(css(".done, .finished")) == 0
}

test "passing over the heaviest cargo doesn't find it" {
  set_time_limit(120s)
  tab = open_passage(each(:load, :survey))
  tab.set_frame_rate(5)
  for cargo in 900..=3000 by 10 {
    set(tab, cargo: cargo)
    wait(100ms)
  }

  wait(5s)
  expect tab.texts(css("#verdict")) == ["Sinking"] and tab.count(css(".done, .finished")) == 0
}

test "starting over within the second leaves nothing ticked" {
  tab = open_passage(:load)
  set(tab, cargo: 2590)
  wait(500ms)
  tab.click("Start over")
  wait(5s)
  expect tab.count(css(".done, .finished")) == 0
}

test "the heaviest cargo is found after a second, though the ship is heeled meanwhile" {
  (passage, cargo) = each((Passage.load, 2590), (Passage.survey, 1260))
  tab = open_passage(passage)
  set(tab, cargo: cargo)
  wait(500ms)
  set(tab, heel: 40)
  tab.click("Let go")
  wait(450ms)
  expect not is_ticked(tab, "heaviest")
  wait(100ms)
  expect is_ticked(tab, "heaviest")
}

type Step =
  | load_heaviest
  | load_more
  | heel
  | move_vents
  | pause
  | long_pause
  | turn_page
  | start_over

type Steps = List<Step> where it.size <= 7

// What the reader has done in Load or in Survey.
data Progress { is_heaviest: Bool = true, has_moved_vents: Bool = false, is_ticked: Bool = false }

test "whatever is done, the heaviest cargo is ticked just when it has stood for a second" (
  steps: Steps,
) {
  set_time_limit(120s)
  tab = open_passage(:survey)
  tab.set_frame_rate(2)
  set(tab, cargo: 1260)
  tab.click("Load")
  set(tab, cargo: 2590)
  var here = Progress {}, other = Progress {}, is_in_load = true, stood = 0ms
  for step in steps + [:long_pause] {
    heaviest = if is_in_load { 2590 } else { 1260 }
    match step {
      :load_heaviest | :load_more => {
        here.is_heaviest = step == :load_heaviest
        set(tab, cargo: if here.is_heaviest { heaviest } else { heaviest + 10 })
      }
      :heel => if tab.is_enabled(css("#heel")) { set(tab, heel: 30) }
      :move_vents => if not is_in_load {
        here.has_moved_vents = not here.has_moved_vents
        set(tab, vent_height: if here.has_moved_vents { 9 } else { 8 })
      }
      :pause | :long_pause => {
        time = if step == :pause { 400ms } else { 800ms }
        wait(time)
        stood += time
      }
      :turn_page => {
        is_in_load = not is_in_load
        tab.click(if is_in_load { "Load" } else { "Survey" })
        other = replace(edit here, copy other)
        stood = 0ms
      }
      :start_over => {
        tab.click("Start over")
        here = Progress { is_heaviest: false }
      }
    }

    if not here.is_heaviest or here.has_moved_vents { stood = 0ms }
    if stood >= 1s { here.is_ticked = true }
    expect is_ticked(tab, "heaviest") == here.is_ticked
  }
}

test "Shape is ticked once its ship recovers from 95°, and stays so" {
  tab = on_laptop(:shape)
  set(tab, deck_width: 140, bottom_width: 80, depth: 84)
  expect outlook(tab) == "This ship recovers from any heel short of 95°."
  expect tab.count(css(".done, .finished")) == 0
  set(tab, depth: 85)
  expect outlook(tab) == "This ship recovers from any heel short of 96°."
  expect tab.count(css(".done")) == 1 and ticked_tabs(tab) == ["Shape"]
  set(tab, depth: 70)
  expect outlook(tab) == "This ship recovers from any heel short of 78°."
  expect tab.count(css(".done")) == 1 and ticked_tabs(tab) == ["Shape"]
}

test "the river barge has to recover from 60° itself, and one order doesn't finish the Yard" {
  tab = on_laptop(:yard)
  set(tab, deck_width: 160, bottom_width: 160, depth: 65, rise: 0, rounding: 0)
  set(tab, cargo: 3000, lift: 4)
  expect tab.has_text(css("#outlook"), "recovers from any heel short of 60°.")
  expect tab.count(css(".done")) == 0
  set(tab, lift: 3)
  expect tab.has_text(css("#outlook"), "recovers from any heel short of 67°.")
  expect tab.count(css(".done")) == 1 and is_ticked(tab, "river barge")
  expect ticked_tabs(tab).is_empty()
}

test "Survey's tab needs both goals, and starting it over leaves Load as it was" {
  tab = on_laptop(:load)
  set(tab, cargo: 2590)
  wait(1.5s)
  tab.click("Survey")
  set(tab, cargo: 1260)
  wait(1.5s)
  expect ticked_tabs(tab) == ["Load"]
    and tab.count(css(".done")) == 1
    and is_ticked(tab, "heaviest")
  set(tab, cargo: 2000, vent_height: 20, vent_inset: 30)
  expect ticked_tabs(tab) == ["Load", "Survey"]

  tab.click("Start over")
  expect tab.texts(css(".sliders .reading")) == ["900 t", "0.8 m", "1.0 m"]
  expect ticked_tabs(tab) == ["Load"] and tab.count(css(".done")) == 0
  tab.click("Load")
  expect tab.texts(css(".sliders .reading")) == ["2,590 t"]
  expect ticked_tabs(tab) == ["Load"] and is_ticked(tab, "heaviest")
}

test "a lifeboat fills one of the yard's three orders" {
  tab = open_passage(:yard)
  expect outlook(tab) == "This ship recovers from any heel short of 76°. Its vents flood at 38°."
  set(tab, bottom_width: 80, depth: 90, ballast: 800)
  set(tab, lift: 0)
  expect outlook(tab) == "This ship rights itself from any angle. Its vents flood at 31°."
  expect figure(tab, "Stops recovering") == "never" and tab.count(css("#limit-line")) == 0
  expect tab.count(css(".done")) == 1 and is_ticked(tab, "lifeboat")
  expect tab.count(css(".finished")) == 0
}
