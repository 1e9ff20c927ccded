// Scrolling never changes a ship, a guess or a goal.
import test_tabs { BrowserTab, css, wait }
import ./hands { on_touch_screen, scrolled, swipe, tap_along }

with test_tabs

fn swipe_up(tab: BrowserTab, selector: Str, along: F64) {
  swipe(tab, selector, along, down: -120.0)
}

test "a swipe up from the chart or the guess's track scrolls the page, and leaves the guess" {
  tab = on_touch_screen("cargo")
  tab.type(css("#guess"), "54")
  tab.scroll_by(css("#chart"), 0.0, -2000.0)
  swipe_up(tab, "#chart", 0.8)
  expect scrolled(tab) > 50.0 and tab.value(css("#guess")) == "54"
  swipe_up(tab, "#guess", 0.9)
  expect tab.value(css("#guess")) == "54"
  tab.tap("Lift the cargo 5 m")
  expect tab.has_text(css("#result"), "You said 54°, which is exactly right.")
}

fn expect_nothing_found(tab: BrowserTab) {
  expect tab.texts(css("#heel-reading")) == ["0°"] and tab.is_disabled("Let go")
  expect tab.texts(css(".figures dd"))[1..3] == ["heel it to see", "heel it to see"]
  expect tab.count(css(".done")) == 0
}

test "a swipe from the chart or the helm gives nothing away, but a tap on the chart holds the ship" {
  tab = on_touch_screen("heel")
  swipe_up(tab, "#chart", 0.8)
  expect_nothing_found(tab)
  swipe_up(tab, "#heel", 0.9)
  expect_nothing_found(tab)
  tap_along(tab, "#chart", 0.8)
  wait(1s)
  expect tab.texts(css("#heel-reading")) == ["144° starboard"]
  expect tab.texts(css(".figures dd"))[2] == "at 76°" and tab.count(css(".done")) == 1
}

test "a held ship stays held through swipes from the chart and a vent's track" {
  tab = on_touch_screen("yard")
  tab.type(css("#heel"), "40")
  swipe_up(tab, "#chart", 0.8)
  swipe_up(tab, "#set-vent_height", 0.9)
  wait(1s)
  expect tab.texts(css("#heel-reading")) == ["40° starboard"] and tab.is_enabled("Let go")
  expect tab.value(css("#set-vent_height")) == "8"
}

test "a swipe from a slider leaves the ship, but a sideways drag of its thumb changes it" {
  tab = on_touch_screen("yard")
  swipe_up(tab, "#set-cargo", 0.9)
  swipe(tab, "#set-depth", 0.9, down: 120.0)
  expect tab.texts(css("#set-depth + .reading, #set-cargo + .reading")) == ["7.0 m", "900 t"]
  expect tab.has_text(css("#outlook"), "recovers from any heel short of 76°")
  swipe(tab, "#set-cargo", 0.32, right: 160.0)
  expect tab.texts(css("#set-cargo + .reading, #outlook")) == ["3,000 t", "This ship sinks."]
}
