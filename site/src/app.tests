import test_tabs { css, open_tab, wait }

with test_tabs

test "a ship that's held over shows its righting force, and comes back when it's let go" {
  tab = open_tab("/")
  expect tab.texts(css("#verdict")) == ["Balanced"] and tab.is_disabled("Let go")
  tab.type("Heel", "-40")
  wait(3s)
  expect tab.texts(css("#verdict, #heel-reading")) == ["Righting", "40° port"]
  tab.click("Let go")
  wait(20s)
  expect tab.texts(css("#verdict, #heel-reading")) == ["Balanced", "0°"]
}

test "a ship that's let go past its limit turns over, and can be stood up again" {
  tab = open_tab("/")
  tab.type("Heel", "100")
  expect tab.texts(css("#verdict")) == ["Capsizing"]
  tab.click("Let go")
  wait(20s)
  expect tab.texts(css("#heel-reading")) == ["180°"]
  expect tab.is_visible("It’s upside down, and nothing turns it back.")
  tab.click("Stand upright")
  expect tab.texts(css("#verdict, #heel-reading")) == ["Balanced", "0°"]
}
