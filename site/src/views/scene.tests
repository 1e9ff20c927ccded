import test_tabs { BrowserTab, css, open_tab, wait }

with test_tabs

// The ship floats 3.73 m deep and turns about a point 3.5 m above its keel, at 20 units to a meter.
const pivot_y = 4.6

fn reading(tab: BrowserTab) -> List<Text> { tab.texts(css("#verdict, #heel-reading")) }

test "the ship follows a hand, and rolls back when the hand lets go" {
  tab = open_tab("/")
  tab.point_at(css("#scene"), 0.0, pivot_y - 120.0)
  tab.pointer_down()
  tab.point_at(css("#scene"), 120.0, pivot_y - 120.0)
  wait(2s)
  expect reading(tab) == ["Righting", "45° starboard"]
  expect tab.count(css(".counterclockwise")) == 1 and tab.count(css(".clockwise")) == 0
  tab.pointer_up()
  wait(15s)
  expect reading(tab) == ["Balanced", "0°"]
}

test "a touch that's interrupted lets go of the ship" {
  tab = open_tab("/")
  tab.finger_down(css("#scene"), 0.0, pivot_y - 120.0)
  tab.finger_move(css("#scene"), -120.0, pivot_y - 120.0)
  expect reading(tab) == ["Righting", "45° port"]
  expect tab.count(css(".clockwise")) == 1
  tab.cancel_touch()
  wait(15s)
  expect reading(tab) == ["Balanced", "0°"]
}

test "a second finger takes over, and lifting the first doesn't drop the ship" {
  tab = open_tab("/")
  tab.finger_down(css("#scene"), -150.0, 60.0, finger: 1)
  tab.finger_down(css("#scene"), 0.0, pivot_y - 120.0, finger: 2)
  tab.finger_move(css("#scene"), 120.0, pivot_y - 120.0, finger: 2)
  tab.finger_move(css("#scene"), -50.0, 120.0, finger: 1)
  tab.finger_up(finger: 1)
  wait(2s)
  expect reading(tab) == ["Righting", "45° starboard"]
}
