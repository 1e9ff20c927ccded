import test_tabs { css }
import ../reader { figure, figures, open_passage, set, weights }

with test_tabs

test "the weights add up, and the displaced water matches them at every heel" {
  tab = open_passage(:load)
  set(tab, cargo: 1230)
  expect weights(tab) == ["Hull 800 t", "Cargo 1,230 t", "Weight 2,030 t"]
  for heel in -180..=180 by 15 {
    set(tab, heel: heel)
    expect tab.texts(css("#displacement div"))
      == ["Whole hull 3,399 t", "In reserve 1,369 t", "Displaced 2,030 t"]
    expect tab.texts(css(".force .label")) == ["Buoyancy 2,030 t", "Weight 2,030 t"]
  }
}

test "an overloaded hull is reported as sinking, and floats again when it's lightened" {
  tab = open_passage(:load)
  set(tab, cargo: 2600)
  expect tab.texts(css("#verdict, .over")) == ["Sinks 1 t over", "Sinking"]
  expect figures(tab)
    == ["Righting arm (GZ) —", "Strongest —", "Stops recovering —", "Stiffness (GM) —"]
  expect tab.count(css("#curve, .force")) == 0 and tab.is_disabled(css("#heel"))
  set(tab, cargo: 2590)
  expect tab.texts(css("#verdict")) == ["Balanced"] and tab.count(css("#curve, .force")) == 3
}

test "starting over puts the first ship back" {
  tab = open_passage(:load)
  set(tab, cargo: 0)
  expect weights(tab) == ["Hull 800 t", "Weight 800 t"] and tab.count(css("#earlier-curve")) == 1
  tab.click("Start over")
  expect tab.value(css("#set-cargo")) == "900" and tab.count(css("#earlier-curve")) == 0
}

test "a hull with exactly nothing in reserve sinks" {
  tab = open_passage(:yard)
  set(tab, deck_width: 100, bottom_width: 100, rise: 0, rounding: 0)

  // 10 by 7 by 40 m of seawater weighs 2,870 t.
  set(tab, cargo: 2070)
  expect tab.texts(css("#verdict, .over")) == ["Sinks deck awash", "Sinking"]
}

test "the bar shows each item as its share of what the whole hull displaces" {
  tab = open_passage(:load)
  whole = tab.bounding_box(css(".bar .capacity")).width
  expect (tab.bounding_box(css(".bar .part-hull")).width / whole).is_near(800.0 / 3399.0, 0.005)
  expect (tab.bounding_box(css(".bar .part-cargo")).width / whole).is_near(900.0 / 3399.0, 0.005)
}

fn tank_lines(count: Int, each_holds: Int) -> List<Text> {
  List.filled_by(count, i => "Tank {i + 1} {each_holds} t")
}

test "each compartment has a line, which is the same at any heel, frozen or thawed" {
  tab = open_passage(:yard)
  tab.click("Fit a tank")
  set(tab, cargo: 900, lift: 10, fill: 50, dividers: 2)
  lines: List<Text> = [
    "Hull 800 t", "Tank 1 175 t", "Tank 2 175 t", "Tank 3 175 t", "Cargo 900 t", "Weight 2,225 t",
  ]
  expect weights(tab) == lines and figure(tab, "Stiffness") == "1.63 m"
  set(tab, heel: -40)
  expect weights(tab) == lines
  tab.click("Frozen")
  expect weights(tab) == lines and figure(tab, "Stiffness") == "1.82 m"
}

test "the compartments' lines go when the tank is switched off or emptied" {
  tab = open_passage(:yard)
  tab.click("Fit a tank")
  set(tab, cargo: 900, lift: 10, fill: 40, dividers: 3)
  set(tab, ballast: 200)
  wet = ["Hull 800 t", "Ballast 200 t"] + tank_lines(4, 105) + ["Cargo 900 t", "Weight 2,320 t"]
  dry: List<Text> = ["Hull 800 t", "Ballast 200 t", "Cargo 900 t", "Weight 1,900 t"]
  expect weights(tab) == wet
  tab.click("Fit a tank")
  expect weights(tab) == dry
  tab.click("Fit a tank")
  expect weights(tab) == wet
  set(tab, fill: 0)
  expect weights(tab) == dry and tab.count(css(".bar .part-water")) == 0
}

test "a sinking ship lists its compartments too" {
  tab = open_passage(:yard)
  tab.click("Fit a tank")
  set(tab, cargo: 2000, lift: 10, fill: 100, dividers: 1)
  expect weights(tab) == ["Hull 800 t"] + tank_lines(2, 525) + ["Cargo 2,000 t", "Weight 3,850 t"]
  expect tab.texts(css("#verdict, .over")) == ["Sinks 451 t over", "Sinking"]
}

test "the lines follow the hull's shape, and add up when the water doesn't divide evenly" {
  tab = open_passage(:yard)
  tab.click("Fit a tank")
  set(tab, cargo: 900, lift: 10, fill: 35, dividers: 3)
  set(tab, rounding: 0)
  set(tab, deck_width: 120)
  expect weights(tab)[1..] == tank_lines(3, 100) + ["Tank 4 99 t", "Cargo 900 t", "Weight 2,099 t"]
}

test "there's a line, a swatch and a piece of the bar for each compartment that's drawn" {
  tab = open_passage(:yard)
  tab.click("Fit a tank")
  set(tab, cargo: 900, lift: 10, fill: 5, dividers: 0)
  for dividers in 0..=5 {
    set(tab, dividers: dividers)
    for drawn in [".compartment", "#items .part-water", ".bar .part-water"] {
      expect tab.count(css(drawn)) == dividers + 1
    }
  }
}

test "on a phone, all six compartments' lines can be read" {
  tab = open_passage(:yard)
  tab.click("Fit a tank")
  set(tab, cargo: 900, lift: 10, fill: 100, dividers: 5)
  width = each(320, 390)
  tab.resize(width, 800)
  expect weights(tab) == ["Hull 800 t"] + tank_lines(6, 175) + ["Cargo 900 t", "Weight 2,750 t"]
  expect not tab.overflows_horizontally(
    css("html, .weights, .weights dl, .weights dt, .weights dd")
  )
  boxes = tab.bounding_boxes(css(".weights dt, .weights dd"))
  for i, box in boxes {
    expect box.x >= 0.0 and box.x + box.width <= F64(width) and box.height == boxes[0].height
    expect not boxes[..i].any(other => box.overlaps(other))
  }
}

const undivided: List<Text> = ["Hull 800 t", "Tank 535 t", "Cargo 800 t", "Weight 2,135 t"]

test "Dividers opens with the same weights as Tank" {
  tab = open_passage(each(:tank, :dividers))
  expect weights(tab) == undivided
  expect tab.texts(css("#displacement div"))
    == ["Whole hull 3,114 t", "In reserve 979 t", "Displaced 2,135 t"]
}

test "once Dividers is answered, its weights follow the slider, below the rest of the passage" {
  tab = open_passage(:dividers)
  expect tab.count(css(".quiz + .weights + footer")) == 1
  tab.click("Fit two dividers")
  expect tab.count(css(".logbook + .weights + footer")) == 1
  expect weights(tab)[1..]
    == ["Tank 1 179 t", "Tank 2 178 t", "Tank 3 178 t", "Cargo 800 t", "Weight 2,135 t"]

  set(tab, dividers: 4)
  expect weights(tab) == ["Hull 800 t"] + tank_lines(5, 107) + ["Cargo 800 t", "Weight 2,135 t"]
  expect tab.count(css(".bar [class*=part-]")) == 7
  expect figure(tab, "Stops recovering") == "at 58°" and figure(tab, "Stiffness") == "2.66 m"
  set(tab, dividers: 0)
  expect weights(tab) == undivided
}

test "on a phone, the thinnest pieces are wider than their seams, and the bar still ends at the weight" {
  tab = open_passage(:yard)
  tab.click("Fit a tank")
  set(tab, cargo: 2500, lift: 10, fill: 5, dividers: 5)
  set(tab, ballast: 10)
  tab.resize(320, 800)
  expect weights(tab).last() == "Weight 3,362 t"
  (pieces, whole) = (tab.bounding_boxes(css(".pieces span")), tab.bounding_box(css(".capacity")))
  expect pieces.size == 9 and pieces.all(piece => piece.width >= 4.0)
  end = pieces[8].x + pieces[8].width - whole.x
  expect (end / whole.width).is_near(3362.0 / 3399.0, 0.001)
}
