// Scrolling never changes a ship, a guess or a goal.
import random
import test_tabs { BrowserTab, css, wait }
import ./lesson/passage { Passage }
import ./lesson/setting { Setting }
import ./reader {
  cargo_reading, click_along, figure, heel_reading, on_touch_screen, point_along, scrolled, set,
  swipe, tap_along,
}

with test_tabs

fn swipe_up(tab: BrowserTab, selector: Str, along: F64) {
  swipe(tab, selector, along, down: -120.0)
}

test "a swipe up from the chart or the guess's track scrolls the page, and leaves the guess" {
  tab = on_touch_screen(:cargo)
  set(tab, guess: 54)
  tab.scroll_by(css("#chart"), 0.0, -2000.0)
  swipe_up(tab, "#chart", 0.8)
  expect scrolled(tab) > 50.0 and tab.value(css("#guess")) == "54"
  swipe_up(tab, "#guess", 0.9)
  expect tab.value(css("#guess")) == "54"
  tab.tap("Lift the cargo 5 m")
  expect tab.has_text(css("#result"), "You said 54°, which is exactly right.")
}

fn expect_nothing_found(tab: BrowserTab) {
  expect heel_reading(tab) == "0°" and tab.is_disabled("Let go")
  expect figure(tab, "Strongest") == "heel it to see"
    and figure(tab, "Stops recovering") == "heel it to see"
  expect tab.count(css(".done")) == 0
}

test "a swipe from the chart or the helm gives nothing away, but a tap on the chart holds the ship" {
  tab = on_touch_screen(:heel)
  swipe_up(tab, "#chart", 0.8)
  expect_nothing_found(tab)
  swipe_up(tab, "#heel", 0.9)
  expect_nothing_found(tab)
  tap_along(tab, "#chart", 0.8)
  wait(1s)
  expect heel_reading(tab) == "144° starboard"
  expect figure(tab, "Stops recovering") == "at 76°" and tab.count(css(".done")) == 1
}

test "a held ship stays held through swipes from the chart and a vent's track" {
  tab = on_touch_screen(:yard)
  set(tab, heel: 40)
  swipe_up(tab, "#chart", 0.8)
  swipe_up(tab, "#set-vent_height", 0.9)
  wait(1s)
  expect heel_reading(tab) == "40° starboard" and tab.is_enabled("Let go")
  expect tab.value(css("#set-vent_height")) == "8"
}

test "a swipe from a slider leaves the ship, but a sideways drag of its thumb changes it" {
  tab = on_touch_screen(:yard)
  swipe_up(tab, "#set-cargo", 0.9)
  swipe(tab, "#set-depth", 0.9, down: 120.0)
  expect tab.texts(css("#set-depth + .reading, #set-cargo + .reading")) == ["7.0 m", "900 t"]
  expect tab.has_text(css("#outlook"), "recovers from any heel short of 76°")
  swipe(tab, "#set-cargo", 0.32, right: 160.0)
  expect tab.texts(css("#set-cargo + .reading, #outlook")) == ["3,000 t", "This ship sinks."]
}

test "a slider takes a tap that comes between two swipes, and nothing from either swipe" {
  tab = on_touch_screen(:load)
  swipe_up(tab, "#set-cargo", 0.9)
  expect cargo_reading(tab) == "900 t"
  wait(1s)
  tap_along(tab, "#set-cargo", 0.5)
  expect cargo_reading(tab) == "1,500 t"
  swipe_up(tab, "#set-cargo", 0.1)
  expect cargo_reading(tab) == "1,500 t"
}

// The chart and every slider that's on the page. A slider that isn't named here fails the test.
fn controls(tab: BrowserTab) -> List<Text> {
  sliders = Setting.all.map(setting => "#set-{setting.name}") + ["#heel", "#guess"]
  shown = sliders.filter(slider => tab.count(css(slider)) == 1)
  expect shown.size == tab.count(css("input[type=range]"))
  shown + ["#chart"]
}

// Every word and figure, each slider's value, and the curve as far as it's traced.
fn state(tab: BrowserTab) -> (Text, Text?) {
  (tab.screen(), tab.attribute(css("#curve"), "points"))
}

// The finger wavers as it lands, and then goes up or down, with a slant of up to 45°.
data Swipe {
  percent_along: Int where 1 <= it <= 99,
  waver: Int where -12 <= it <= 12 = 0,
  is_upward: Bool,
  length: Int where 20 <= it <= 150 = 80,
  percent_slant: Int where -100 <= it <= 100 = 0,
}

fn expect_no_change(tab: BrowserTab, control: Str, made: Swipe) {
  // The finger needs room below it.
  tab.scroll_by(css("#chart"), 0.0, tab.bounding_box(css(control)).y - 600.0)
  (before, length) = (state(tab), F64(made.length))
  (x, y) = point_along(tab, control, F64(made.percent_along) / 100.0)
  tab.finger_down(css(control), x, y)
  tab.finger_move(css(control), x + F64(made.waver), y)
  expect state(tab) == before

  // A slant stops at the edge of the screen.
  (left, right_edge) =
    (tab.bounding_box(css(control)).x, tab.bounding_box(css(".page")).width - 1.0)
  across =
    (x + length * F64(made.percent_slant) / 100.0 * 0.95).clamp(1.0 - left, right_edge - left)
  tab.finger_move(css(control), across, if made.is_upward { y - length } else { y + length })
  expect state(tab) == before
  tab.finger_up()
  expect state(tab) == before
}

// At the greater size the page has nowhere to scroll.
test "in every passage, a swipe from the chart or from any slider changes nothing" {
  set_time_limit(120s)
  passage = Passage.all[each(0..Passage.all.size)]
  (width, height) = each((390, 800), (1366, 1024))
  tab = on_touch_screen(passage, width: width, height: height)
  if passage == :yard { tab.tap("Fit a tank") }
  if passage.question() is some(question) {
    expect_no_change(tab, "#guess", Swipe { percent_along: 90, is_upward: true })
    expect_no_change(tab, "#chart", Swipe { percent_along: 90, is_upward: false })
    tab.tap(question.action)
    set(tab, heel: 20)
  }

  wait(3s)
  for i, control in controls(tab) {
    expect_no_change(tab, control, Swipe { percent_along: 90, is_upward: i % 2 == 0 })
  }
}

// These are drawn from a seed, since a test with parameters would open hundreds of tabs.
test "no swipe changes anything, wherever it starts and however it slants" {
  set_time_limit(120s)
  (control, seed) = each(("#chart", 1), ("#heel", 2), ("#set-cargo", 3))
  tab = on_touch_screen(:load)
  var dice = random.new(seed)
  for _ in 0..12 {
    made = Swipe {
      percent_along: 1 + dice.below(99),
      waver: dice.below(25) - 12,
      is_upward: dice.below(2) == 0,
      length: 20 + dice.below(131),
      percent_slant: dice.below(201) - 100,
    }

    expect_no_change(tab, control, made)
  }

  // This one is mostly sideways for its first 16 pixels.
  slanting = Swipe {
    percent_along: 50,
    waver: -8,
    is_upward: false,
    length: 20,
    percent_slant: -100,
  }

  expect_no_change(tab, control, slanting)
}

test "a rolling ship rolls on through a swipe" {
  tab = on_touch_screen(:heel)
  tab.set_frame_rate(20)
  set(tab, heel: 40)
  tab.tap("Let go")
  wait(500ms)
  swipe_up(tab, each("#chart", "#heel"), 0.9)
  expect tab.is_disabled("Let go")
  wait(20s)
  expect heel_reading(tab) == "0°" and tab.value(css("#heel")) == "0"
}

test "a tap or a sideways drag sets what a mouse does, on the chart and on each kind of slider" {
  (passage, control, field) = each(
    (Passage.heel, "#chart", "#heel"),
    (Passage.heel, "#heel", "#heel"),
    (Passage.cargo, "#chart", "#guess"),
    (Passage.cargo, "#guess", "#guess"),
    (Passage.load, "#set-cargo", "#set-cargo"),
  )
  tab = on_touch_screen(passage)
  tap_along(tab, control, 0.75)
  tapped = tab.value(css(field))
  swipe(tab, control, 0.75, right: -tab.bounding_box(css(control)).width / 2.0, down: 10.0)
  dragged = tab.value(css(field))

  // A swipe doesn't leave the control deaf to what comes after it.
  swipe_up(tab, control, 0.9)
  tab.press_in(css(field), "home")
  expect tab.value(css(field)) == tab.attribute(css(field), "min")
  click_along(tab, control, 0.75)
  expect tab.value(css(field)) == tapped
  click_along(tab, control, 0.25)
  expect tab.value(css(field)) == dragged and dragged != tapped
}

test "a second finger that lands on a control during a scroll changes nothing" {
  control = each("#chart", "#heel")
  tab = on_touch_screen(:heel)
  tab.finger_down(css("h2"), 20.0, 10.0)
  tab.finger_move(css("h2"), 20.0, -30.0)
  (x, y) = point_along(tab, control, 0.9)
  tab.finger_down(css(control), x, y, finger: 2)
  tab.finger_up(finger: 2)
  tab.finger_up()
  expect_nothing_found(tab)
}
