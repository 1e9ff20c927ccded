// The ship is in sight while a guess is tried.
import test_tabs { BrowserTab, css, wait }
import ../lesson/passage { Passage }
import ../reader { heel_reading, on_touch_screen, set, tap_along }

with test_tabs

fn is_picture_in_sight(tab: BrowserTab, height: Int) -> Bool {
  picture = tab.bounding_box(css(".scene"))
  picture.y >= 0.0 and picture.y + picture.height <= F64(height)
}

test "on a short screen, the ship is seen to be pulled over, let go and come back" {
  set_time_limit(120s)
  (width, height) = each((375, 553), (844, 340))
  tab = on_touch_screen(:cargo, width: width, height: height)
  tab.set_frame_rate(20)
  set(tab, guess: 50)
  tab.tap("Lift the cargo 5 m")
  expect is_picture_in_sight(tab, height) and tab.is_focused(css("#result"))
  expect tab.texts(css("#result span"))
    == ["You said 50°, which is 4° too cautious. Released there, it comes back."]
  wait(1.2s)
  expect is_picture_in_sight(tab, height) and heel_reading(tab) == "50° starboard"
  for _ in 0..20 {
    wait(1s)
    expect is_picture_in_sight(tab, height)
  }

  expect heel_reading(tab) == "0°"
}

// These are on both sides of each width and height at which the layout changes.
const widths = [320, 360, 896, 897, 1366]
const heights = [340, 575, 600, 639, 640, 768]

test "in each question, on every kind of screen, the picture is in sight and the report has the focus" {
  set_time_limit(120s)
  (passage, width) =
    (each(Passage.cargo, Passage.tank, Passage.dividers), widths[each(0..widths.size)])
  question = passage.question() else panic("this passage has no question")
  tab = on_touch_screen(passage, width: width)
  tab.set_frame_rate(5)
  for height in heights {
    tab.resize(width, height)
    tab.focus(question.action)
    (was_in_sight, place) = (is_picture_in_sight(tab, height), tab.bounding_box(css(".scene")))
    tab.press("enter")
    expect is_picture_in_sight(tab, height) and tab.is_focused(css("#result"))
    if was_in_sight {
      report = tab.bounding_box(css("#result"))
      expect tab.bounding_box(css(".scene")) == place
      expect 0.0 <= report.y < F64(height) and not report.overlaps(tab.bounding_box(css(".chart")))
    }

    wait(3s)
    expect is_picture_in_sight(tab, height)
    tab.click("Start over")
  }
}

test "a reader who scrolls away from the ship isn't brought back" {
  tab = on_touch_screen(:cargo, width: 375, height: 553)
  tab.set_frame_rate(5)
  tab.tap("Lift the cargo 5 m")
  tab.scroll_by(css("#chart"), 0.0, 400.0)
  wait(10s)
  expect not is_picture_in_sight(tab, 553)
}

test "the second half of a double tap doesn't seize the ship that has come under it" {
  tab = on_touch_screen(:cargo, width: 844, height: 340)
  tab.set_frame_rate(20)
  set(tab, guess: 50)
  tab.double_click("Lift the cargo 5 m")
  wait(1.2s)
  expect heel_reading(tab) == "50° starboard" and tab.is_focused(css("#result"))
  tap_along(tab, "#chart", 0.1)
  expect heel_reading(tab) == "18° starboard"
}
