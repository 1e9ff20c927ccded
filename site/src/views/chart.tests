import test_tabs { BrowserTab, css, open_tab, wait }

with test_tabs

fn curve_points(tab: BrowserTab) -> List<Text> {
  (tab.attribute(css("#curve"), "points") else "").split(' ').list().map(point => "{point}")
}

test "the curve and its figures appear only as far as the ship has been heeled" {
  tab = open_tab("/")
  expect tab.texts(css(".figures dd"))[1..3] == ["heel it to see", "heel it to see"]
  tab.type(css("#heel"), "-50")
  tab.type(css("#heel"), "10")
  expect curve_points(tab).size == 51 and tab.count(css("#limit-line")) == 0
  tab.type(css("#heel"), "76")
  expect tab.texts(css(".figures dd"))[2] == "at 76°"
  expect tab.attribute(css("#limit-line"), "x1") == "42.22%"
}

test "pressing the chart holds the ship at that angle" {
  tab = open_tab("/")
  width = tab.bounding_box(css("#chart")).width
  tab.point_at(css("#chart"), width / 6.0, 20.0)
  tab.pointer_down()
  expect tab.texts(css("#heel-reading")) == ["30° starboard"]
  tab.point_at(css("#chart"), width / 2.0, 20.0)
  tab.pointer_up()
  tab.point_at(css("#chart"), 10.0, 20.0)
  wait(2s)
  expect tab.texts(css("#verdict, #heel-reading")) == ["Capsizing", "90° starboard"]
}
