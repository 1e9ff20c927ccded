import test_tabs { css }
import ../reader { figure, figures, open_passage, set }

with test_tabs

test "a ship with vents shows its draft, its freeboard, and where its deck and vents go under" {
  tab = open_passage(:yard)
  expect figures(tab) == [
    "Righting arm (GZ) 0.000 m", "Strongest 1.135 m at 37°", "Stops recovering at 76°",
    "Stiffness (GM) 1.67 m", "Draft 3.75 m", "Freeboard 3.25 m", "Deck edge under at 28°",
    "Flooding angle 38°",
  ]
  set(tab, cargo: 2600)
  for name in ["Draft", "Freeboard", "Deck edge under", "Flooding angle"] {
    expect figure(tab, name) == "—"
  }

  tab.click("Load")
  expect tab.count(css(".figures dd")) == 4
}
