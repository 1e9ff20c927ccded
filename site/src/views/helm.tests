import test_tabs { BrowserTab, css, open_tab, wait }

with test_tabs

fn has_focus(tab: BrowserTab) -> Bool { tab.count(css(":focus:not(:disabled)")) == 1 }

test "the keyboard keeps its place on a sinking ship, and can tab on from there" {
  tab = open_tab("/?passage=load")
  tab.type(css("#heel"), "30")
  tab.type(css("#set-cargo"), "2600")
  tab.press_in("Let go", "enter")
  expect has_focus(tab)
  tab.press("tab")
  expect tab.is_focused("Stand upright")
  tab.press("enter")
  expect has_focus(tab) and tab.texts(css("#heel-reading")) == ["0°"]
  tab.press("shift+tab")
  expect tab.is_focused("Next: Shape")
}

test "the keyboard keeps its place when the ship stands upright by itself" {
  tab = open_tab("/")
  tab.type(css("#heel"), "30")
  tab.click("Let go")
  tab.focus("Stand upright")
  wait(20s)
  expect tab.is_disabled("Stand upright") and tab.is_focused(css("#heel"))
}
