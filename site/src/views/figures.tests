import test_tabs { css, open_tab }

with test_tabs

test "a ship with vents shows its draft, its freeboard, and where its deck and vents go under" {
  tab = open_tab("/?passage=yard")
  expect tab.texts(css(".figures dd"))[4..] == ["3.75 m", "3.25 m", "at 28°", "38°"]
  tab.type(css("#set-cargo"), "2600")
  expect tab.texts(css(".figures dd"))[4..] == ["—", "—", "—", "—"]
  tab.click("Load")
  expect tab.count(css(".figures dd")) == 4
}
