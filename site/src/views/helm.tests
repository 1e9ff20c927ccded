import test_tabs { BrowserTab, css, wait }
import ../reader { heel_reading, open_passage, set }

with test_tabs

fn has_focus(tab: BrowserTab) -> Bool { tab.count(css(":focus:not(:disabled)")) == 1 }

test "the keyboard keeps its place on a sinking ship, and can tab on from there" {
  tab = open_passage(:load)
  set(tab, heel: 30)
  set(tab, cargo: 2600)
  tab.press_in("Let go", "enter")
  expect has_focus(tab)
  tab.press("tab")
  expect tab.is_focused("Stand upright")
  tab.press("enter")
  expect has_focus(tab) and heel_reading(tab) == "0°"
  tab.press("shift+tab")
  expect tab.is_focused("Next: Shape")
}

test "the keyboard keeps its place when the ship stands upright by itself" {
  tab = open_passage(:heel)
  set(tab, heel: 30)
  tab.click("Let go")
  tab.focus("Stand upright")
  wait(20s)
  expect tab.is_disabled("Stand upright") and tab.is_focused(css("#heel"))
}

test "the keyboard keeps its place when going back to a ship that's sinking" {
  tab = open_passage(:load)
  set(tab, cargo: 2600)
  tab.click("Yard")
  tab.focus(css("#heel"))
  tab.back()
  expect has_focus(tab)
}

type Control = slider | let_go | stand_upright
type Step = hold | sink | refloat | reach(Control) | use(Control) | pause | turn_page
type Steps = List<Step> where it.size <= 6

fn Control.target(self) -> Text {
  match self {
    :slider => css("#heel")
    :let_go => "Let go"
    :stand_upright => "Stand upright"
  }
}

test "whatever is done at the helm, something has the focus" (steps: Steps) {
  set_time_limit(120s)
  tab = open_passage(:load)
  tab.set_frame_rate(20)
  set(tab, cargo: 2600)
  tab.click("Yard")
  set(tab, heel: 30)
  for step in steps {
    match step {
      :hold => if tab.is_enabled(css("#heel")) { set(tab, heel: 30) }
      :sink => set(tab, cargo: 2600)
      :refloat => set(tab, cargo: 900)
      :reach(control) => if tab.is_enabled(control.target()) { tab.focus(control.target()) }
      :use(control) => if tab.is_enabled(control.target()) {
        tab.press_in(control.target(), "enter")
      }
      :pause => wait(1s)
      :turn_page => if tab.address() == "/?passage=yard" { tab.back() } else { tab.forward() }
    }

    expect has_focus(tab)
  }
}
