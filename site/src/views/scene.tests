import test_tabs { BrowserTab, css, wait }
import ../reader { open_passage, outlook, set, verdict_and_heel }

with test_tabs

// The ship floats 3.75 m deep and turns about a point 3.5 m above its keel, at 20 units to a meter.
const pivot_y = 5.0

test "the ship follows a hand, and rolls back when the hand lets go" {
  tab = open_passage(:heel)
  tab.point_at(css("#scene"), 0.0, pivot_y - 120.0)
  tab.pointer_down()
  tab.point_at(css("#scene"), 120.0, pivot_y - 120.0)
  wait(2s)
  expect verdict_and_heel(tab) == ["Righting", "45° starboard"]
  expect tab.count(css(".counterclockwise")) == 1 and tab.count(css(".clockwise")) == 0
  tab.pointer_up()
  tab.set_frame_rate(20)
  wait(15s)
  expect verdict_and_heel(tab) == ["Balanced", "0°"]
}

// This ship's arm changes sides at 53.3°, and the hand goes to 53.4°.
test "a ship that's dragged to just short of its limit comes back, as its outlook says" {
  tab = open_passage(:yard)
  set(tab, lift: 50)
  expect outlook(tab) == "This ship recovers from any heel short of 54°. Its vents flood at 38°."
  tab.point_at(css("#scene"), 0.0, pivot_y - 150.0)
  tab.pointer_down()
  tab.point_at(css("#scene"), 120.4, pivot_y - 89.4)
  expect verdict_and_heel(tab) == ["Righting", "53° starboard"]
  tab.pointer_up()
  tab.set_frame_rate(20)
  wait(25s)
  expect verdict_and_heel(tab) == ["Balanced", "0°"]
}

test "a touch that's interrupted lets go of the ship" {
  tab = open_passage(:heel)
  tab.finger_down(css("#scene"), 0.0, pivot_y - 120.0)
  tab.finger_move(css("#scene"), -120.0, pivot_y - 120.0)
  expect verdict_and_heel(tab) == ["Righting", "45° port"]
  expect tab.count(css(".clockwise")) == 1
  tab.cancel_touch()
  tab.set_frame_rate(20)
  wait(15s)
  expect verdict_and_heel(tab) == ["Balanced", "0°"]
}

test "a second finger takes over, and lifting the first doesn't drop the ship" {
  tab = open_passage(:heel)
  tab.finger_down(css("#scene"), -150.0, 60.0, finger: 1)
  tab.finger_down(css("#scene"), 0.0, pivot_y - 120.0, finger: 2)
  tab.finger_move(css("#scene"), 120.0, pivot_y - 120.0, finger: 2)
  tab.finger_move(css("#scene"), -50.0, 120.0, finger: 1)
  tab.finger_up(finger: 1)
  wait(2s)
  expect verdict_and_heel(tab) == ["Righting", "45° starboard"]
}

// The upright ship's deck edge is 6.5 m out and 3.25 m above the sea.
fn grab_deck_edge(tab: BrowserTab) {
  tab.point_at(css("#scene"), 130.0, -65.0)
  tab.pointer_down()
}

test "dragging a corner reshapes the hull, and doesn't heel it" {
  tab = open_passage(:shape)
  grab_deck_edge(tab)
  tab.point_at(css("#scene"), 150.0, -85.0)
  tab.pointer_up()
  tab.point_at(css("#scene"), 100.0, -20.0)
  expect tab.texts(css(".sliders .reading")) == ["15.0 m", "12.0 m", "8.0 m", "0.5 m", "2.0 m"]
  expect verdict_and_heel(tab) == ["Balanced", "0°"]
  expect tab.attribute(css("#knob-port_deck"), "transform") == "translate(-150.00,-160.00)"
}

test "a drag that outlasts its passage changes neither ship" {
  tab = open_passage(:load)
  tab.click("Shape")
  grab_deck_edge(tab)
  tab.back()
  tab.point_at(css("#scene"), 150.0, -85.0)
  tab.pointer_up()
  expect tab.count(css("#earlier-curve, .knob")) == 0
  tab.forward()
  tab.point_at(css("#scene"), 160.0, -95.0)
  expect tab.count(css("#earlier-curve")) == 0 and tab.count(css(".knob")) == 4
}

test "a deep ship still follows the hand when the camera has panned down to it" {
  tab = open_passage(:yard)
  set(tab, depth: 90, lift: 0)
  set(tab, cargo: 3000)

  // The keel is kept at 134 units, and the pivot is 4.5 m above it.
  tab.point_at(css("#scene"), 0.0, 44.0 - 100.0)
  tab.pointer_down()
  tab.point_at(css("#scene"), 100.0, 44.0 - 100.0)
  expect verdict_and_heel(tab) == ["Righting", "45° starboard"]
}
