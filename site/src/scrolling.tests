// Scrolling never changes a ship, a guess or a goal.
import test_tabs { BrowserTab, css, wait }
import ./hands { on_touch_screen, scrolled, swipe, tap_along }

with test_tabs

fn swipe_up(tab: BrowserTab, selector: Str, along: F64) {
  swipe(tab, selector, along, down: -120.0)
}

test "a swipe up from the chart scrolls the page, and leaves the guess" {
  tab = on_touch_screen("cargo")
  tab.type(css("#guess"), "54")
  tab.scroll_by(css("#chart"), 0.0, -2000.0)
  swipe_up(tab, "#chart", 0.8)
  expect scrolled(tab) > 50.0 and tab.value(css("#guess")) == "54"
  tab.tap("Lift the cargo 5 m")
  expect tab.has_text(css("#result"), "You said 54°, which is exactly right.")
}

fn expect_nothing_found(tab: BrowserTab) {
  expect tab.texts(css("#heel-reading")) == ["0°"] and tab.is_disabled("Let go")
  expect tab.texts(css(".figures dd"))[1..3] == ["heel it to see", "heel it to see"]
  expect tab.count(css(".done")) == 0
}

test "a swipe up from the chart gives nothing away, but a tap on it holds the ship" {
  tab = on_touch_screen("heel")
  swipe_up(tab, "#chart", 0.8)
  expect_nothing_found(tab)
  tap_along(tab, "#chart", 0.8)
  wait(1s)
  expect tab.texts(css("#heel-reading")) == ["144° starboard"]
  expect tab.texts(css(".figures dd"))[2] == "at 76°" and tab.count(css(".done")) == 1
}

test "a held ship stays held through a swipe from the chart" {
  tab = on_touch_screen("yard")
  tab.type(css("#heel"), "40")
  swipe_up(tab, "#chart", 0.8)
  wait(1s)
  expect tab.texts(css("#heel-reading")) == ["40° starboard"] and tab.is_enabled("Let go")
}
