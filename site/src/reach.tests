// A mouse alone, or a finger alone, can set whatever a goal needs.
import test_tabs { BrowserTab, css, role, wait }
import ./lesson/goal { Goal }
import ./lesson/passage { Passage }
import ./reader {
  cargo_reading, click_along, is_ticked, on_touch_screen, open_passage, set, summing_up, tap_along,
}

with test_tabs

test "with a mouse, a step up from 1,250 t passes the survey, and one more fails it" {
  tab = open_passage(:survey)
  tab.resize(1280, 720)
  click_along(tab, "#set-cargo", 0.4225)
  expect cargo_reading(tab) == "1,250 t"
  tab.click("+10 t of cargo")
  expect cargo_reading(tab) == "1,260 t" and summing_up(tab) == "Passes the survey."
  wait(1s)
  expect is_ticked(tab, "heaviest")
  tab.click("+10 t of cargo")
  expect cargo_reading(tab) == "1,270 t" and summing_up(tab) == "Fails 1 of 6 checks."
  expect is_ticked(tab, "heaviest")
}

test "with a finger, a step down from 2,600 t floats the ship" {
  tab = on_touch_screen(:load, width: 320, height: 640)
  set(tab, cargo: 2600)
  expect tab.texts(css("#verdict")) == ["Sinking"]
  tab.tap("−10 t of cargo")
  expect cargo_reading(tab) == "2,590 t" and tab.texts(css("article dl div")).has("In reserve 9 t")
  wait(500ms)
  expect tab.count(css(".done")) == 0
  wait(1s)
  expect tab.count(css(".done")) == 1
}

type Hand = mouse | finger

fn Hand.press(self, tab: BrowserTab, target: Str) {
  if self == :mouse { tab.click(target) } else { tab.tap(target) }
}

fn Hand.press_along(self, tab: BrowserTab, control: Str, along: F64) {
  if self == :mouse { click_along(tab, control, along) } else { tap_along(tab, control, along) }
}

fn number(text: Str?) -> Int { text?.to_int() else panic("a slider has numbers") }

// Presses the track a pixel at a time, toward the value. If that's skipped, only a step can help.
fn Hand.set(self, tab: BrowserTab, slider: Str, wanted: Int) {
  (least, most) = (tab.attribute(css(slider), "min"), tab.attribute(css(slider), "max"))
  share = F64(wanted - number(least)) / F64(number(most) - number(least))
  width = tab.bounding_box(css(slider)).width
  var x = (8.0 + share * (width - 16.0)).round(), short = 0
  loop {
    @press_along(tab, slider, x / width)
    was_short = short
    short = wanted - number(tab.value(css(slider)))
    if short == 0 or short * was_short < 0 { break }
    x += if short > 0 { 1.0 } else { -1.0 }
  }

  for _ in 0..short.abs() / 10 {
    @press(tab, if short > 0 { "+10 t of cargo" } else { "−10 t of cargo" })
  }

  expect number(tab.value(css(slider))) == wanted
}

// The sliders to set, from the passage's first ship.
fn design_for(goal: Goal) -> List<(Text, Int)> {
  match goal {
    :find_limit => []
    :load_fully => [("cargo", 2590)]
    :pass_95 => [("deck_width", 150), ("bottom_width", 80), ("depth", 90)]
    :pass_fully => [("cargo", 1260)]
    :pass_2000 => [("cargo", 2000), ("vent_height", 20), ("vent_inset", 30)]
    :river_barge => [
      ("deck_width", 160), ("bottom_width", 160), ("depth", 65), ("rise", 0), ("rounding", 0),
      ("cargo", 3000), ("lift", 0),
    ]
    :deck_cargo => [
      ("deck_width", 160), ("bottom_width", 160), ("depth", 75), ("rise", 0), ("rounding", 0),
      ("cargo", 1000), ("lift", 43), ("ballast", 400), ("dividers", 4), ("vent_height", 20),
      ("vent_inset", 30),
    ]
    :lifeboat => [("bottom_width", 80), ("depth", 90), ("lift", 0), ("ballast", 800)]
  }
}

test "every goal can be met with a mouse alone, and with a finger alone on the narrowest screen" {
  set_time_limit(120s)
  (hand, goal) = (each(Hand.mouse, Hand.finger), Goal.all[each(0..Goal.all.size)])
  tab = if hand == :mouse {
    open_passage(:heel)
  } else {
    on_touch_screen(:heel, width: 320, height: 600)
  }

  if hand == :mouse { tab.resize(1024, 768) }
  tab.set_frame_rate(5)
  hand.press(tab, role(:tab, goal.passage.tab))
  if goal == :find_limit { hand.press_along(tab, "#chart", 0.8) }
  if goal == :deck_cargo { hand.press(tab, "Fit a tank") }
  for (name, wanted) in design_for(goal) { hand.set(tab, "#set-{name}", wanted) }
  wait(1.5s)
  expect is_ticked(tab, goal.text)
}

test "wherever Cargo has a slider, its steps stop at 0 t and 3,000 t, and keep the focus" {
  tab = open_passage(each(:load, :survey, :yard))
  (start, step, end) = each((10, "−10 t of cargo", "0 t"), (2990, "+10 t of cargo", "3,000 t"))
  set(tab, cargo: start)
  expect tab.attribute(step, "aria-disabled") != "true"
  tab.press_in(step, "enter")
  expect cargo_reading(tab) == end and tab.attribute(step, "aria-disabled") == "true"
  before = tab.screen()
  tab.press("enter")
  expect tab.screen() == before and tab.is_focused(step)
}

test "the steps fit the narrowest screen, and the narrowest column, clear of all else" {
  (passage, width) = (each(Passage.load, Passage.survey, Passage.yard), each(320, 897))
  tab = on_touch_screen(passage, width: width, height: 640)
  set(tab, cargo: 2590)
  boxes = tab.bounding_boxes(css(".sliders :is(label, input, .reading, button)"))
  for i, box in boxes { expect not boxes[..i].any(other => other.overlaps(box)) }
  expect tab.bounding_boxes(css(".steps button"))
    .all(box => box.width >= 24.0 and box.height >= 24.0)
  expect not tab.overflows_horizontally(css("html, article, .sliders, .steps"))
}
