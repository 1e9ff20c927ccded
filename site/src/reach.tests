// A mouse alone, or a finger alone, can set whatever a goal needs.
import test_tabs { BrowserTab, css, open_tab }
import ./hands { click_along, on_touch_screen }

with test_tabs

fn cargo(tab: BrowserTab) -> Text { tab.texts(css("#set-cargo + .reading")).join("") }

test "with a mouse, a step up from 1,250 t passes the survey, and one more fails it" {
  tab = open_tab("/?passage=survey")
  tab.resize(1280, 720)
  click_along(tab, "#set-cargo", 0.4225)
  expect cargo(tab) == "1,250 t"
  tab.click("+10 t of cargo")
  expect cargo(tab) == "1,260 t" and tab.texts(css("#summing-up")) == ["Passes the survey."]
  tab.click("+10 t of cargo")
  expect cargo(tab) == "1,270 t" and tab.texts(css("#summing-up")) == ["Fails 1 of 6 checks."]
}

test "with a finger, a step down from 2,600 t floats the ship" {
  tab = on_touch_screen("load", width: 320, height: 640)
  tab.type(css("#set-cargo"), "2600")
  expect tab.texts(css("#verdict")) == ["Sinking"]
  tab.tap("−10 t of cargo")
  expect cargo(tab) == "2,590 t" and tab.has_text(css("article"), "In reserve 9 t")
}
