import test_tabs { BrowserTab, css, open_tab, role, wait }
import ./reader { figure, heel_reading, is_ticked, open_passage, set, text_of, verdict_and_heel }

with test_tabs

test "the example in README.md goes just as it's shown" {
  tab = open_tab("/")
  expect text_of(tab, "h2") == "Push it over" and verdict_and_heel(tab) == ["Balanced", "0°"]
  expect tab.is_visible("Weight 1,700 t")
  set(tab, heel: 29)
  tab.press_in(css("#heel"), "right")
  expect verdict_and_heel(tab) == ["Righting", "30° starboard"]
  expect figure(tab, "Righting arm") == "1.042 m"
  expect text_of(tab, "#reason") == "1,771 t·m turns it toward upright."
  tab.click("Let go")
  wait(20s)
  expect heel_reading(tab) == "0°" and not is_ticked(tab, "Find the angle")
  set(tab, heel: 100)
  expect verdict_and_heel(tab) == ["Capsizing", "100° starboard"]
  expect figure(tab, "Stops recovering") == "at 76°" and is_ticked(tab, "Find the angle")
  tab.click("Let go")
  wait(20s)
  expect heel_reading(tab) == "180°"
  expect text_of(tab, "#reason") == "It’s upside down, and nothing turns it back."
}

test "a ship that's held over shows its righting force, and comes back when it's let go" {
  tab = open_tab("/")
  expect tab.texts(css("#verdict")) == ["Balanced"] and tab.is_disabled("Let go")
  set(tab, heel: -40)
  wait(3s)
  expect verdict_and_heel(tab) == ["Righting", "40° port"]
  tab.click("Let go")
  expect tab.is_focused(css("#heel"))
  wait(20s)
  expect verdict_and_heel(tab) == ["Balanced", "0°"]
}

test "a ship that's let go past its limit turns over, and can be stood up again" {
  tab = open_tab("/")
  set(tab, heel: 100)
  expect tab.texts(css("#verdict")) == ["Capsizing"]
  tab.click("Let go")
  wait(20s)
  expect heel_reading(tab) == "180°"
  expect tab.is_visible("It’s upside down, and nothing turns it back.")
  tab.click("Stand upright")
  expect verdict_and_heel(tab) == ["Balanced", "0°"]
}

test "each passage has an address, and keeps its own ship" {
  tab = open_tab("/")
  set(tab, heel: 20)
  tab.click("Next: Load")
  expect tab.address() == "/?passage=load" and tab.is_focused(css("h2"))
  expect tab.texts(css("h2, #heel-reading")) == ["It sinks until it floats", "0°"]
  tab.back()
  expect tab.texts(css("h2, #heel-reading")) == ["Push it over", "20° starboard"]
  tab.visit("/?passage=nonsense")
  expect tab.texts(css("h2")) == ["Push it over"]
}

test "every passage fits a phone, with its question answered" {
  set_time_limit(120s)
  tab = open_tab("/")
  tab.resize(360, 740)
  for passage in Passage.all {
    tab.click(role(:tab, passage.tab))
    if passage.question() is some(question) { tab.click(question.action) }
    expect not tab.overflows_horizontally(css("html, .figures"))
  }

  tab.click(role(:tab, "Dividers"))
  expect not tab.overflows_horizontally(css(".logbook"))
}

test "on a phone, the ship and its curve stay in view while a slider is used" {
  tab = open_passage(:yard)
  tab.resize(390, 800)
  set(tab, ballast: 300)
  (scene, chart) = (tab.bounding_box(css(".scene")), tab.bounding_box(css(".chart")))
  expect scene.y == 0.0 and chart.y == scene.height
  expect tab.bounding_box(css("#set-ballast")).y > chart.y + chart.height
}

test "nothing that's done at random breaks the page" {
  set_time_limit(120s)
  tab = open_passage(each(:heel, :tank, :survey, :yard))
  tab.set_frame_rate(10)
  tab.run_random_steps(40)
}

test "on a phone, all eight passages' tabs are in sight" {
  tab = open_passage(:survey)
  width = each(320, 390, 600)
  tab.resize(width, 740)
  boxes = tab.bounding_boxes(css("[role=tab]"))
  expect boxes.size == 8 and not tab.overflows_horizontally(css(".passages"))
  expect boxes.all(box => box.x >= 0.0 and box.x + box.width <= F64(width))
}

fn expect_summing_up_clear_of(slider: Str, tab: BrowserTab) {
  (summing_up, column) = (tab.bounding_box(css("#summing-up")), tab.bounding_box(css("article")))
  expect column.y <= summing_up.y and summing_up.y + summing_up.height <= 768.0
  expect not summing_up.overlaps(tab.bounding_box(css(slider)))
}

test "at 1366 by 768, the survey's summing-up stays in sight while any slider is used" {
  set_time_limit(120s)
  passage = each(Passage.survey, Passage.yard)
  tab = open_passage(passage)
  tab.resize(1366, 768)
  if passage == :yard { tab.click("Fit a tank") }
  sliders = passage.settings().map(setting => "#set-{setting.name}") + ["#heel"]
  for scroll in [-2000.0, 2000.0] {
    for slider in sliders {
      tab.scroll_by(css("article"), 0.0, scroll)
      tab.press_in(css(slider), "right")
      expect_summing_up_clear_of(slider, tab)
    }
  }
}
