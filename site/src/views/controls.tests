// These build a ship with the page's controls, and read back what's said about it.
import test_tabs { BrowserTab, css, open_tab, wait }
import ../hands { on_laptop }

with test_tabs

// The hull is its deck width, bottom width, depth, vee and round. Those and the lift are in
// decimeters.
pub fn in_yard(hull: [Int], cargo: Int, lift: Int) -> BrowserTab {
  tab = open_tab("/?passage=yard")
  for i, label in ["Deck width", "Bottom width", "Depth", "Vee of bottom", "Round of bilge"] {
    tab.type(label, "{hull[i]}")
  }

  tab.type(css("#set-cargo"), "{cargo}")
  tab.type("Cargo lifted", "{lift}")
  tab
}

fn loaded_with(cargo: Int) -> BrowserTab {
  tab = open_tab("/?passage=load")
  tab.type(css("#set-cargo"), "{cargo}")
  tab
}

pub fn outlook(tab: BrowserTab) -> Text { tab.texts(css("#outlook")).join("") }
fn stops_recovering(tab: BrowserTab) -> Text { tab.texts(css(".figures dd"))[2] }

fn verdict_at(tab: BrowserTab, heel: Int) -> Text {
  tab.type(css("#heel"), "{heel}")
  tab.texts(css("#verdict")).join("")
}

fn rest(tab: BrowserTab) -> Text {
  tab.set_frame_rate(20)
  wait(2m)
  tab.texts(css("#heel-reading")).join("")
}

fn rest_from(tab: BrowserTab, heel: Int) -> Text {
  tab.type(css("#heel"), "{heel}")
  tab.click("Let go")
  rest(tab)
}

test "a ship that's only Balanced at 179° never stops recovering" {
  tab = loaded_with(2540)
  expect stops_recovering(tab) == "never" and tab.count(css("#limit-line")) == 0
  expect verdict_at(tab, 179) == "Balanced" and rest_from(tab, 179) == "0°"
}

test "a Balanced degree is the limit if the ship is Capsizing next" {
  expect stops_recovering(loaded_with(2530)) == "at 177°"
  tab = loaded_with(2000)
  expect stops_recovering(tab) == "at 145°"
  expect verdict_at(tab, 145) == "Balanced" and verdict_at(tab, 146) == "Capsizing"
}

test "a ship that's Balanced on its way back still rights itself from any angle" {
  tab = in_yard([160, 129, 50, 2, 19], 350, 8)
  tab.click("Fit a tank")
  tab.type("Tank filled", "80")
  expect tab.count(css(".done")) == 0
  tab.type("Ballast", "660")
  expect verdict_at(tab, 10) == "Balanced"
  expect outlook(tab) == "This ship rights itself from any angle. Its vents flood at 6°."
  expect tab.texts(css("#summing-up")) == ["Fails 5 of 6 checks."] and tab.count(css(".done")) == 0
  expect rest_from(tab, 90) == "0°"
}

test "a ship that's Balanced and then Righting again recovers until it's Capsizing" {
  tab = in_yard([134, 80, 61, 9, 20], 1220, 7)
  for heel in 133..=165 {
    expect verdict_at(tab, heel) == if heel < 135 { "Balanced" } else { "Righting" }
  }

  expect stops_recovering(tab) == "at 166°" and tab.texts(css(".flag.limit")) == ["166°"]
  expect outlook(tab) == "This ship recovers from any heel short of 166°. Its vents flood at 14°."
  expect rest_from(tab, 165) == "0°"

  // It's Balanced from 179° on, so it stops a degree short of bottom up.
  expect rest_from(tab, 166) == "179° starboard"
}

fn reason_at(tab: BrowserTab, heel: Int) -> Text {
  tab.type(css("#heel"), "{heel}")
  tab.texts(css("#reason")).join("")
}

test "a ship that's upside down isn't told that nothing turns it back, if it recovers" {
  side = each(-1, 1)
  tab = loaded_with(2540)
  expect reason_at(tab, 179 * side) == "Weight and buoyancy are in line."
  expect reason_at(tab, 180 * side) == "Weight and buoyancy are in line."
  tab.type(css("#set-cargo"), "2530")
  expect reason_at(tab, 177 * side) == "It’s upside down, and nothing turns it back."
  expect reason_at(tab, 180 * side) == "It’s upside down, and nothing turns it back."
}

test "nor is a ship that a second hump brings back" {
  tab = in_yard([112, 158, 54, 21, 14], 120, 68)
  tab.type("Ballast", "670")
  tab.click("Fit a tank")
  tab.type("Tank filled", "45")
  expect tab.has_text(css("#outlook"), "12°") and rest_from(tab, 180) == "0°"
  expect reason_at(tab, 180) == "Weight and buoyancy are in line."
}

test "a lolling ship that falls past its lean, and turns over, is said to be at risk of that" {
  tab = in_yard([118, 80, 80, 7, 18], 370, 66)
  expect rest(tab) == "180°"
  expect outlook(tab)
    == "This ship won’t stand upright. It lolls at about 43°, and turns over from 52°. "
      + "Its fall from upright may carry it too far."
}

test "the caution begins where the lifted cargo's arms add up to less than nothing" {
  tab = open_tab("/?passage=cargo")
  tab.click("Lift the cargo 5 m")
  tab.type("Cargo lifted", "66")
  expect outlook(tab)
    == "This ship won’t stand upright. It lolls at about 20°, and turns over from 37°."
  tab.type("Cargo lifted", "67")
  expect outlook(tab)
    == "This ship won’t stand upright. It lolls at about 22°, and turns over from 36°. "
      + "Its fall from upright may carry it too far."
  tab.type("Cargo lifted", "70")
  expect outlook(tab) == "This ship can’t stay upright at all."
}

pub fn stiffness(tab: BrowserTab) -> Text { tab.texts(css(".figures dd"))[3] }

test "a ship that can't stay upright says why its positive GM is no comfort" {
  tab = in_yard([144, 124, 59, 1, 3], 2400, 19)
  expect stiffness(tab) == "1.93 m"
  expect outlook(tab)
    == "This ship can’t stay upright at all. Its GM is positive, but GM speaks only for the smallest heels."
  expect tab.name_of(css("#chart")) == "Righting arm against heel. {outlook(tab)}"
}

test "so does a ship that lolls, though its GM is only a centimeter" {
  tab = in_yard([86, 126, 68, 18, 19], 860, 5)
  tab.type("Ballast", "630")
  tab.click("Fit a tank")
  tab.type("Tank filled", "30")
  expect stiffness(tab) == "0.01 m"
  expect outlook(tab)
    == "This ship won’t stand upright. It lolls at about 52°. Its GM is positive, but GM speaks only for the smallest heels."
      + " Its vents flood at 8°."
}

// The first ship is almost awash, and the second is the yard's own. As the cargo rises, each goes
// from standing to falling, and its GM from positive to negative, but only the second does both at
// once.
test "at every lift, GM is explained exactly when it reads as positive on a ship that falls" {
  set_time_limit(120s)
  (hull, cargo) = each(([144, 124, 59, 1, 3], 2400), ([130, 120, 70, 5, 20], 900))
  tab = in_yard(hull, cargo, 0)
  for lift in 0..=70 {
    tab.type("Cargo lifted", "{lift}")
    reads_positive = not stiffness(tab).starts_with("−") and stiffness(tab) != "0.00 m"
    falls = stops_recovering(tab) == "at once" or stops_recovering(tab).starts_with("lolls")
    expect outlook(tab).ends_with("for the smallest heels.") == (reads_positive and falls)
  }
}

// The weight, and then the tank's fill and dividers.
fn tank_readings(tab: BrowserTab) -> List<Text> {
  weight = tab.texts(css("#items dd")).last() else panic("no weight is shown")
  [weight] + tab.texts(css("#set-fill + .reading, #set-dividers + .reading"))
}

test "a tank that's taken out comes back as it was, until the yard is started over" {
  tab = open_tab("/?passage=yard")
  tab.click("Fit a tank")
  tab.type("Tank filled", "80")
  tab.type(css("#set-dividers"), "3")
  tab.click("Frozen")
  expect tank_readings(tab) == ["2,540 t", "80%", "3"]

  tab.click("Fit a tank")
  expect tank_readings(tab) == ["1,700 t"] and tab.count(css("#earlier-curve, .pool")) == 0
  tab.click("Fit a tank")
  expect tank_readings(tab) == ["2,540 t", "80%", "3"] and tab.is_checked("Frozen")

  tab.click("Fit a tank")
  tab.click("Start over")
  tab.click("Fit a tank")
  expect tank_readings(tab) == ["2,225 t", "50%", "0"] and not tab.is_checked("Frozen")
}

test "a step of cargo leaves a held ship held, and its figures follow" {
  tab = on_laptop("yard")
  tab.type(css("#heel"), "30")
  expect tab.texts(css(".figures dd"))[0] == "1.042 m"
  tab.click("+10 t of cargo")
  wait(3s)
  expect tab.texts(css("#heel-reading")) == ["30° starboard"] and tab.is_enabled("Let go")
  expect tab.texts(css(".force .label")) == ["Buoyancy 1,710 t", "Weight 1,710 t"]
  shown = tab.texts(css(".figures dd"))
  expect [shown[0], shown[3], shown[4]] == ["1.032 m", "1.66 m", "3.77 m"]
}
