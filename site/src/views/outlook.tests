// These build a ship with the page's controls, and read back what's said about it.
import test_tabs { BrowserTab, css, wait }
import ../reader {
  figure, heel_reading, open_passage, outlook, set, summing_up, text_of, verdict_at,
}

with test_tabs

fn rest(tab: BrowserTab) -> Text {
  tab.set_frame_rate(20)
  wait(2m)
  heel_reading(tab)
}

fn rest_from(tab: BrowserTab, heel: Int) -> Text {
  set(tab, heel: heel)
  tab.click("Let go")
  rest(tab)
}

test "each outlook is borne out by heeling the ship that's on the page, to either side" {
  side = each(-1, 1)
  tab = open_passage(:yard)
  set(tab, lift: 50)
  expect outlook(tab) == "This ship recovers from any heel short of 54°. Its vents flood at 38°."
  expect [1, 53, 54].map(heel => verdict_at(tab, heel * side))
    == ["Righting", "Righting", "Capsizing"]

  set(tab, lift: 65)
  expect tab.has_text(css("#outlook"), "It lolls at about 17°, and turns over from 38°.")
  expect [16, 18, 37, 38].map(heel => verdict_at(tab, heel * side))
    == ["Capsizing", "Righting", "Righting", "Capsizing"]

  tab.click("Fit a tank")
  expect outlook(tab) == "This ship can’t stay upright at all."
  expect figure(tab, "Strongest") == "—" and figure(tab, "Stops recovering") == "at once"
  expect [1, 30, 90, 179].all(heel => verdict_at(tab, heel * side) == "Capsizing")

  set(tab, cargo: 3000)
  expect tab.texts(css("#outlook, #verdict")) == ["This ship sinks.", "Sinking"]
}

test "a ship that's only Balanced at 179° never stops recovering" {
  tab = open_passage(:load)
  set(tab, cargo: 2540)
  expect figure(tab, "Stops recovering") == "never" and tab.count(css("#limit-line")) == 0
  expect verdict_at(tab, 179) == "Balanced" and rest_from(tab, 179) == "0°"
}

test "a Balanced degree is the limit if the ship is Capsizing next" {
  tab = open_passage(:load)
  set(tab, cargo: 2530)
  expect figure(tab, "Stops recovering") == "at 177°"
  set(tab, cargo: 2000)
  expect figure(tab, "Stops recovering") == "at 145°"
  expect verdict_at(tab, 145) == "Balanced" and verdict_at(tab, 146) == "Capsizing"
}

test "a ship that's Balanced on its way back still rights itself from any angle" {
  tab = open_passage(:yard)
  set(tab, deck_width: 160, bottom_width: 129, depth: 50, rise: 2, rounding: 19)
  set(tab, cargo: 350, lift: 8)
  tab.click("Fit a tank")
  set(tab, fill: 80)
  expect tab.count(css(".done")) == 0
  set(tab, ballast: 660)
  expect verdict_at(tab, 10) == "Balanced"
  expect outlook(tab) == "This ship rights itself from any angle. Its vents flood at 6°."
  expect summing_up(tab) == "Fails 5 of 6 checks." and tab.count(css(".done")) == 0
  expect rest_from(tab, 90) == "0°"
}

test "a ship that's Balanced and then Righting again recovers until it's Capsizing" {
  tab = open_passage(:yard)
  set(tab, deck_width: 134, bottom_width: 80, depth: 61, rise: 9, rounding: 20)
  set(tab, cargo: 1220, lift: 7)
  for heel in 133..=165 {
    expect verdict_at(tab, heel) == if heel < 135 { "Balanced" } else { "Righting" }
  }

  expect figure(tab, "Stops recovering") == "at 166°" and tab.texts(css(".flag.limit")) == ["166°"]
  expect outlook(tab) == "This ship recovers from any heel short of 166°. Its vents flood at 14°."
  expect rest_from(tab, 165) == "0°"

  // It's Balanced from 179° on, so it stops a degree short of bottom up.
  expect rest_from(tab, 166) == "179° starboard"
}

fn reason_at(tab: BrowserTab, heel: Int) -> Text {
  set(tab, heel: heel)
  text_of(tab, "#reason")
}

test "a ship that's upside down isn't told that nothing turns it back, if it recovers" {
  side = each(-1, 1)
  tab = open_passage(:load)
  set(tab, cargo: 2540)
  expect reason_at(tab, 179 * side) == "Weight and buoyancy are in line."
  expect reason_at(tab, 180 * side) == "Weight and buoyancy are in line."
  set(tab, cargo: 2530)
  expect reason_at(tab, 177 * side) == "It’s upside down, and nothing turns it back."
  expect reason_at(tab, 180 * side) == "It’s upside down, and nothing turns it back."
}

test "nor is a ship that a second hump brings back" {
  tab = open_passage(:yard)
  set(tab, deck_width: 112, bottom_width: 158, depth: 54, rise: 21, rounding: 14)
  set(tab, cargo: 120, lift: 68, ballast: 670)
  tab.click("Fit a tank")
  set(tab, fill: 45)
  expect tab.has_text(css("#outlook"), "12°") and rest_from(tab, 180) == "0°"
  expect reason_at(tab, 180) == "Weight and buoyancy are in line."
}

test "a lolling ship that falls past its lean, and turns over, is said to be at risk of that" {
  tab = open_passage(:yard)
  set(tab, deck_width: 118, bottom_width: 80, depth: 80, rise: 7, rounding: 18)
  set(tab, cargo: 370, lift: 66)
  expect rest(tab) == "180°"
  expect outlook(tab)
    == "This ship won’t stand upright. It lolls at about 43°, and turns over from 52°. "
      + "Its fall from upright may carry it too far."
}

test "the caution begins where the lifted cargo's arms add up to less than nothing" {
  tab = open_passage(:cargo)
  tab.click("Lift the cargo 5 m")
  set(tab, lift: 66)
  expect outlook(tab)
    == "This ship won’t stand upright. It lolls at about 20°, and turns over from 37°."
  set(tab, lift: 67)
  expect outlook(tab)
    == "This ship won’t stand upright. It lolls at about 22°, and turns over from 36°. "
      + "Its fall from upright may carry it too far."
  set(tab, lift: 70)
  expect outlook(tab) == "This ship can’t stay upright at all."
}

test "a ship that can't stay upright says why its positive GM is no comfort" {
  tab = open_passage(:yard)
  set(tab, deck_width: 144, bottom_width: 124, depth: 59, rise: 1, rounding: 3)
  set(tab, cargo: 2400, lift: 19)
  expect figure(tab, "Stiffness") == "1.93 m"
  expect outlook(tab)
    == "This ship can’t stay upright at all. Its GM is positive, but GM speaks only for the smallest heels."
  expect tab.name_of(css("#chart")) == "Righting arm against heel. {outlook(tab)}"
}

test "so does a ship that lolls, though its GM is only a centimeter" {
  tab = open_passage(:yard)
  set(tab, deck_width: 86, bottom_width: 126, depth: 68, rise: 18, rounding: 19)
  set(tab, cargo: 860, lift: 5, ballast: 630)
  tab.click("Fit a tank")
  set(tab, fill: 30)
  expect figure(tab, "Stiffness") == "0.01 m"
  expect outlook(tab)
    == "This ship won’t stand upright. It lolls at about 52°. Its GM is positive, but GM speaks only for the smallest heels."
      + " Its vents flood at 8°."
}

// The first ship is almost awash, and the second is the yard's own. As the cargo rises, each goes
// from standing to falling, and its GM from positive to negative, but only the second does both at
// once.
test "at every lift, GM is explained exactly when it reads as positive on a ship that falls" {
  set_time_limit(120s)
  tab = open_passage(:yard)
  is_almost_awash = each(true, false)
  if is_almost_awash {
    set(tab, deck_width: 144, bottom_width: 124, depth: 59, rise: 1, rounding: 3, cargo: 2400)
  }

  for lift in 0..=70 {
    set(tab, lift: lift)
    (stiffness, limit) = (figure(tab, "Stiffness"), figure(tab, "Stops recovering"))
    reads_positive = not stiffness.starts_with("−") and stiffness != "0.00 m"
    falls = limit == "at once" or limit.starts_with("lolls")
    expect outlook(tab).ends_with("for the smallest heels.") == (reads_positive and falls)
  }
}
