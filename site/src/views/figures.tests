import test_tabs { css }
import ../reader { open_passage, set }

with test_tabs

test "a ship with vents shows its draft, its freeboard, and where its deck and vents go under" {
  tab = open_passage(:yard)
  expect tab.texts(css(".figures dd"))[4..] == ["3.75 m", "3.25 m", "at 28°", "38°"]
  set(tab, cargo: 2600)
  expect tab.texts(css(".figures dd"))[4..] == ["—", "—", "—", "—"]
  tab.click("Load")
  expect tab.count(css(".figures dd")) == 4
}
