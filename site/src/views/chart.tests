import test_tabs { BrowserTab, css, wait }
import ../lesson/passage { Passage }
import ../physics/geometry { Point }
import ../reader {
  attribute, click_along, drawn_points, figure, heel_reading, on_laptop, open_passage, set,
  verdict_and_heel,
}

with test_tabs

test "the curve and its figures appear only as far as the ship has been heeled" {
  tab = open_passage(:heel)
  expect figure(tab, "Strongest") == "heel it to see"
    and figure(tab, "Stops recovering") == "heel it to see"
  set(tab, heel: -50)
  set(tab, heel: 10)
  expect drawn_points(tab, "#curve").size == 51 and tab.count(css("#limit-line")) == 0
  set(tab, heel: 76)
  expect figure(tab, "Stops recovering") == "at 76°"
  expect tab.attribute(css("#limit-line"), "x1") == "42.22%"
}

test "pressing the chart holds the ship at that angle" {
  tab = open_passage(:heel)
  width = tab.bounding_box(css("#chart")).width
  tab.point_at(css("#chart"), width / 6.0, 20.0)
  tab.pointer_down()
  expect heel_reading(tab) == "30° starboard"
  tab.point_at(css("#chart"), width / 2.0, 20.0)
  tab.pointer_up()
  tab.point_at(css("#chart"), 10.0, 20.0)
  wait(2s)
  expect verdict_and_heel(tab) == ["Capsizing", "90° starboard"]
}

test "a sinking ship can't be heeled from the chart or its picture, until it floats again" {
  tab = on_laptop(:load)
  set(tab, cargo: 2600)
  click_along(tab, "#chart", 0.5)
  tab.point_at(css("#scene"), 0.0, -100.0)
  tab.pointer_down()
  tab.point_at(css("#scene"), 120.0, -100.0)
  tab.pointer_up()
  expect verdict_and_heel(tab) == ["Sinking", "0°"] and tab.is_disabled("Let go")
  tab.click("−10 t of cargo")
  expect verdict_and_heel(tab) == ["Balanced", "0°"]
  click_along(tab, "#chart", 0.5)
  wait(2s)
  expect verdict_and_heel(tab) == ["Righting", "90° starboard"]
}

test "the limit's flag is clear of the chart's key, wherever the limit is" {
  set_time_limit(120s)
  tab = open_passage(:yard)
  tab.resize(each(360, 1280), 800)
  set(tab, cargo: 2500)
  for lift in [1, 3, 4, 5, 6, 7, 8, 12, 20] {
    set(tab, lift: lift)
    (flag, key) = (tab.bounding_box(css(".flag.limit")), tab.bounding_box(css(".key")))
    expect flag.x + flag.width < key.x or key.x + key.width < flag.x
  }
}

test "the chart marks the flooding angle, and fades the curve beyond it" {
  tab = open_passage(:survey)
  expect tab.texts(css(".flag")) == ["114°", "floods at 38°"]
  expect tab.attribute(css("#flooding-line"), "x1") == "21.11%"
  curve = drawn_points(tab, "#curve")
  expect curve.size == 39 and curve[38] == Point { x: 38.0, y: -2112.0 }
  faded = attribute(tab, ".faded polyline", "points")
  expect faded.starts_with("38,-2112 39,") and faded.ends_with(" 180,0")
  expect tab.name_of(css("#chart")).ends_with("Its vents flood at 38°.")

  set(tab, cargo: 2600)
  expect tab.count(css("#flooding-line, .flag, .faded")) == 0
  tab.click("Load")
  expect tab.count(css("#flooding-line, .faded")) == 0 and drawn_points(tab, "#curve").size == 181
}

fn expect_labels_apart(tab: BrowserTab) {
  (labels, boxes) = (tab.texts(css("#chart text")), tab.bounding_boxes(css("#chart text")))
  for i, box in boxes {
    for j in 0..i {
      if box.overlaps(boxes[j]) { panic("{labels[i]} overlaps {labels[j]}") }
    }
  }

  expect not tab.overflows_horizontally(css("html"))
}

// This hull floods latest of all when it's empty, with low vents set far in, and at once when
// it's barely afloat.
test "no labels overlap, wherever the flooding angle and the limit are" {
  set_time_limit(120s)
  tab = open_passage(:yard)
  set(tab, deck_width: 80, bottom_width: 160, depth: 90, rise: 0, rounding: 0)
  set(tab, cargo: 0, lift: 0)
  tab.resize(each(320, 1366), 768)
  for (height, inset) in [(3, 35), (3, 5)] {
    set(tab, vent_height: height, vent_inset: inset)
    for (cargo, lift) in [(0, 0), (900, 0), (900, 70), (3000, 0), (3000, 30), (3000, 70)] {
      set(tab, cargo: cargo, lift: lift)
      expect_labels_apart(tab)
    }
  }

  set(tab, ballast: 620)
  expect tab.is_visible("floods at 4°")
  expect_labels_apart(tab)
  set(tab, ballast: 800)
  expect tab.is_visible("A ship that sinks has no curve.")
  expect_labels_apart(tab)
}

test "nor do they wherever a guess is" {
  tab = open_passage(:cargo)
  tab.resize(each(320, 1366), 768)
  for guess in [0, 29, 30, 150, 180] {
    set(tab, guess: guess)
    expect_labels_apart(tab)
  }
}

// An SVG is painted in order, so a label is on top unless something else comes after it.
fn expect_labels_on_top(tab: BrowserTab) {
  expect tab.count(css("#chart > g:has(.arm, #dot) ~ text")) == tab.count(css("#chart text"))
  expect tab.count(css("#chart > text ~ :not(text)")) == 0
}

test "on a phone, the flooding angle's flag is drawn over an arm that crosses it" {
  tab = open_passage(:survey)
  tab.resize(390, 800)
  set(tab, cargo: 1270, heel: 40)
  expect tab.texts(css(".flood")) == ["floods at 31°"]
  expect tab.bounding_box(css("#chart g:has(.arm)")).overlaps(tab.bounding_box(css(".flood")))
  expect_labels_on_top(tab)
}

test "in every passage, the labels are drawn over the arm, the curve and the lines" {
  tab = open_passage(Passage.all[each(0..Passage.all.size)])
  set(tab, heel: 150)
  expect_labels_on_top(tab)
}
