import test_tabs { css, open_tab, wait }

with test_tabs

test "a ship that's held over shows its righting force, and comes back when it's let go" {
  tab = open_tab("/")
  expect tab.texts(css("#verdict")) == ["Balanced"] and tab.is_disabled("Let go")
  tab.type(css("#heel"), "-40")
  wait(3s)
  expect tab.texts(css("#verdict, #heel-reading")) == ["Righting", "40° port"]
  tab.click("Let go")
  wait(20s)
  expect tab.texts(css("#verdict, #heel-reading")) == ["Balanced", "0°"]
}

test "a ship that's let go past its limit turns over, and can be stood up again" {
  tab = open_tab("/")
  tab.type(css("#heel"), "100")
  expect tab.texts(css("#verdict")) == ["Capsizing"]
  tab.click("Let go")
  wait(20s)
  expect tab.texts(css("#heel-reading")) == ["180°"]
  expect tab.is_visible("It’s upside down, and nothing turns it back.")
  tab.click("Stand upright")
  expect tab.texts(css("#verdict, #heel-reading")) == ["Balanced", "0°"]
}

test "each passage has an address, and keeps its own ship" {
  tab = open_tab("/")
  tab.type(css("#heel"), "20")
  tab.click("Next: Load")
  expect tab.address() == "/?passage=load" and tab.is_focused(css("h2"))
  expect tab.texts(css("h2, #heel-reading")) == ["It sinks until it floats", "0°"]
  tab.back()
  expect tab.texts(css("h2, #heel-reading")) == ["Push it over", "20° starboard"]
  tab.visit("/?passage=nonsense")
  expect tab.texts(css("h2")) == ["Push it over"]
}
