# Why a Hull Rights Itself

A page for seeing a ship's stability before calculating it. Drag a cross section over and let go. The page finds the waterline and the center of the submerged area, and the sideways gap between weight and buoyancy traces the curve of righting arms.

Its eight passages heel the ship, load it until it sinks, reshape its hull, lift its cargo, thaw a half-full tank, divide that tank, survey a ship whose vents can flood, and end in a yard with three ships to design. The cargo, tank and divider passages ask where the ship will stop recovering, and then pull it over to your guess and let go. Whatever can be dragged has a slider too.

It's written in Stet, whose pages are experimental, and it has been tried only in Chromium. It has no server. Running it needs Node 22.15 or later.

    stet run --watch                  # serves it at http://127.0.0.1:8080
    stet prove --thorough             # proves the claims
    stet test --thorough --scripts    # runs the tests, some of them in Chromium
    stet release                      # writes the site to site/dist

## The controls

**Scrolling never changes a ship, a guess or a goal.** A swipe up or down from the chart or from any slider only scrolls, and does nothing if the page can go no farther. So a finger or a pen sets a value when it lifts from a tap, or once it has gone 16 pixels farther sideways than up or down. One that joins a scroll, or stops the page as it glides, isn't a tap. Pulling down doesn't reload the page. A drag in the ship's picture turns or reshapes the ship, and doesn't scroll.

**A guess is tried in sight.** On a screen of at least 320 by 340, answering a question scrolls the ship's whole picture into sight, unless it's there already. The report takes the focus either way. For half a second after that scroll, a press where the button was does nothing, so that a double tap can't seize the ship.

**Every goal can be met with a mouse alone, or a finger alone.** Cargo has more values than its track has pixels, so it also has buttons that add or remove 10 t, and stop at 0 t and 3,000 t.

**The heaviest cargo has to stand for a second.** Load's goal and Survey's first are ticked only once they've been met for one second without a break, with their passage open, however the cargo was set. Heeling is no break. Other goals are ticked at once. Every tick stays until "Start over".

## The list of weights

Load, Tank, Dividers, Survey and the Yard list the ship's weights, under a bar that has a piece for each line. A divided tank has a line for each compartment in place of its own: "Tank 1", "Tank 2" and so on, from port to starboard. A tank that's empty or switched off has none. The lines are the same frozen or thawed, at any heel, afloat or sinking.

The compartments share the water evenly, but the lines are whole tonnes and have to add up exactly. So any tonnes that are left over go one each to the first lines, and 535 t in three compartments reads 179 t, 178 t and 178 t. That's only how they're listed: the ship is floated with the same water in each.

## Vents and the survey

In Survey and the Yard, a ship has a vent on each side of its deck. Its flooding angle is the first whole degree at which a vent's mouth is at or under the waterline. It passes the survey if it floats, and each of six figures, rounded as it's shown, reaches its least:

| Check | Least |
|-|-|
| Area from 0° to 30° | 0.055 m·rad |
| Area from 0° to 40° | 0.090 m·rad |
| Area from 30° to 40° | 0.030 m·rad |
| Longest arm from 30° on | 0.200 m |
| Angle of the longest arm | 25° |
| GM | 0.15 m |

Only the arms at whole degrees up to and including the flooding angle count. Areas join them by straight lines, negative arms subtract, and an area with no span left is 0.000. The fourth check has a dash if the ship floods short of 30°. The fifth takes the first of equal arms, and has a dash if none is positive. A dash fails. The Yard's deck cargo and lifeboat have to pass, and its river barge is exempt.

## Its rules

The proofs cover every ship that the controls can make. They share some gaps, which are listed once, under "Where the proofs stop". Below, G is the center of the ship's weight, and B is the center of its buoyancy.

**Displaced water matches the weight.** It's proved that at every angle, the hull under the waterline displaces the ship's weight to within 0.1 t, so the two agree in the whole tonnes that are shown. The hatched shape is proved to be the hull cut at that waterline, and to displace the weight to within 0.3 t. Tests find that it's within 0.01 t.

**An overloaded hull sinks.** It's proved that at every angle, a ship sinks exactly when it weighs at least its capacity, and that any other ship has a waterline. The capacity is proved to be within 0.7 t of what the whole hull displaces. That the hull has the measurements on the sliders is only tested.

**Weights add up.** It's proved that each item is counted once, in whole tonnes, and that the lines of the list add up to the ship's weight. Lifting the cargo, freezing the tank or dividing it never changes that weight. How much a tank holds is only tested.

**Each compartment has a line.** It's proved that a tank with water in it has one line for each compartment, each less than a tonne from an even share, and that an empty or missing tank has none. The hull, and any ballast or cargo, have one line each, with their own weight. The lines' names and order, and which of them take the tonnes that are left over, are only tested.

**The verdict follows the turning force.** The force is the weight times the sideways gap between G and B, which is rounded to a millimeter. It's proved that the verdict is Righting when the force turns the ship toward upright, Balanced when it's zero, and Capsizing otherwise. So a ship is never called Righting while G is on the low side of B, or Capsizing while it's on the high side.

It's proved that a ship that's let go starts to turn the way that the force does. The rest of its roll is only tested.

**The limit agrees with the curve.** The limit is the angle where a ship stops recovering. It's proved that the curve holds the ship's own righting arms, and that the outlook is read from it like this:

| The ship is said to | Exactly when |
|-|-|
| sink | it weighs at least its capacity |
| be unable to stay upright | it's never Righting short of 90° |
| right itself from any angle | it starts Righting short of 90°, and is never Capsizing up to 179° |
| recover until a limit | it starts Righting short of 90°, and is Capsizing later but not earlier. The limit is the degree after the last Righting one before that |
| loll, or rest at a lean | it's Capsizing at first, and starts Righting short of 90°. The lean is the degree nearest to that change. Any limit is found as above |
| risk falling too far as it lolls | it has a limit, and its arms short of the limit add up to zero or less |

So once a ship has started Righting, it's never Capsizing short of its limit. From its limit on, it's Capsizing before it's ever Righting again. If it is Righting again, that's a second hump, which the outlook leaves out.

How a ship then rolls is only tested. Tests find that it comes back from short of its limit, that a lolling ship with no caution never falls as far as its limit, and that an upturned ship doesn't come back when the page says that nothing turns it back.

**A question is fair.** It's proved that its ship can't be changed until it's answered, and that the answer is the limit of the ship that the reader then sees.

**A ship floods at its flooding angle, and at no whole degree before.** It's proved that this is the first whole degree at which a vent's mouth is at or under the waterline, and that the mouths are where the sliders say. The angle at which the deck's edge goes under is proved in the same way. That every ship has both angles is tested, and checked on every call.

**A ship passes exactly when it floats and all six figures reach their least.** That's proved of the rounded figures, and the summing-up says "Passes the survey." just then. It's also proved that:

- Each figure or dash follows from GM, or from the arms up to the flooding angle, as "Vents and the survey" says.
- A ship that passes has no vent under water by 30°, and is Righting somewhere short of 90°. It isn't proved that such a ship never lolls.
- Only a ship that passes can meet a goal in Survey or the Yard, but for the river barge's. A goal stays ticked when the ship is changed afterward.
- The draft is the upright waterline to the nearest centimeter, and the freeboard is the rest of the depth.

Each check's Pass or Fail, the count of failures, and that the heaviest cargo that passes is 1,260 t are only tested.

**Vents change nothing else.** It's proved that moving them leaves the ship that's weighed and floated, and its roll, as they were.

**A finger waits to be told from a scroll.** It's proved that no value is let through while a finger is undecided or scrolling, that one that has gone at least as far up or down as sideways isn't then taken for a drag, and that lifting one that's scrolling gives no value. That the chart and the sliders go by this, and that a tap or a drag does set a value, are only tested. So are the other three rules under "The controls".

**Every ship floats or sinks.** It's proved that floating a ship always ends, and stops with an error only if one of these is false:

- A sine and cosine lie on the unit circle.
- The ballast fits in the hull.
- Whatever has weight has a center.
- G and B are within 20 m of the keel, sideways.

Those are checked at run time. That they always hold is only tested, on generated ships and with every slider at its ends, down to a tonne or two in reserve. That surveying, rolling, dragging and drawing never stop with an error is only tested too.

### Where the proofs stop

**Where G and B are is only tested, and so is GM.** That includes how far loose water moves G, and what dividers do about it. Every arm, verdict, limit and survey figure rests on those. It's proved just that B is worked out from the hatched shape, and G from the ship at that heel. Tests compare them with textbook formulas, the sea's pressure on the plating, and the energy that heeling stores.

**The curve, the limit, the flooding angle and the survey are proved only at whole degrees to starboard.** That port is the same is only tested. It's proved that a reader can hold a ship only at a whole degree, but a rolling ship passes between them.

**That a ship is turned by the right angle is only tested,** since the prover can't follow `sin` and `cos`. Turning it is proved to keep its area, which the proofs take to be the trapezoid formula over its sides.

**No proof covers what the page shows, or how a mouse or a finger reaches its rules.** The words for the verdict and for a pass are proved to be chosen rightly. That they reach the screen, for the ship that's on it, is only tested, as are all other sentences, printed figures and drawings.

Page tests read back the figures, the weights, the curve, the hatched area, both centers and the tank's water, and heel a ship to see its outlook borne out. Tests also check that each guess ends as the page says, that each goal can be met, that a positive GM is explained when it should be, that a refitted tank is the same tank, that nothing hides G's or B's letter, and that the keyboard keeps its focus at the helm. Others read back the survey and the vents' warning, and check that no chart labels overlap or have anything drawn over them, that a phone shows all eight tabs and all six compartments' lines, and that the summing-up stays in sight at 1366 by 768.

Tests of the controls swipe from the chart and every slider, answer each question at 30 sizes of screen, meet each goal with a mouse and with a finger, and compare the delayed ticks with a model. Their touch is emulated, and no real phone has been tried. Stopping a glide was checked in Chromium only by hand, and pulling down to reload not at all.

## What it assumes

- The ship has one section for all of its 40 m, in calm seawater of 1.025 t/m³. The deck is watertight, even with vents, the cargo is lashed, and only the hull floats. It's a lesson, and not a tool for judging a real ship.
- The hull weighs 800 t whatever its shape, with its center at 55% of its depth. The lift and the dividers weigh nothing. The tank is as wide as the hull allows, so reshaping the hull changes how much it holds.
- A tank that's switched off counts for nothing, and comes back as it was. "Start over" forgets it.
- A ship with nothing in reserve counts as sinking.
- An arm under half a millimeter counts as 0, and reads Balanced. Balanced degrees alone don't end a recovery, so a ship may read Balanced short of its limit.
- The waterline is found to about a micron, so a mouth or a deck's edge that's within 5 microns of it is at it.
- A top-heavy ship that's falling toward its angle of loll is called Capsizing, since the force turns it away from upright.
- GM is the slope of the curve at upright, so it can be positive on a ship that's Capsizing a degree later. If a ship lolls or can't stay upright, and its GM shows as 0.01 m or more, its outlook says why.
- No sea is perfectly calm, so a ship that's balanced drifts to the next whole degree at which there's a force, if that force would carry it on.
- When G and B are within 0.9 m of each other, their letters stand aside, and dots mark their true places.
- The rolling is sped up, and its inertia and damping are made up. A tank's water is drawn slopping about, but the forces take its surface to be level.

## Its limits

- No water comes aboard through a vent. The page warns that a real ship would be flooding, but this one weighs the same and rolls as before.
- A sinking ship has no waterline, so it gets no warning about its vents.
- A loll begins short of 90°. A ship that would fall that far before it starts to right itself has overturned, and isn't said to loll.
- The outlook is read from the curve alone, and a second hump stays out of it. So a ship that "turns over" may be caught by one, and a few come all the way back. The caution about a fall ignores the sea's drag, so a ship that gets it may still stop at its lean.
- A ship whose first degrees are Balanced still "recovers", though it may rest a few degrees over. The Tank passage's ship does, with its thawed tank 10% full.
- "Strongest" is the peak of the whole curve, even past the limit.
- Cargo is on deck only when its base is at or above the deck. Cargo that's a few centimeters lower looks as if it's on deck, but doesn't meet the Yard's order.
- The bar draws no piece under 4 pixels wide with its seam, so a very light one looks heavier than it is. The bar as a whole still ends at the ship's weight.
- The chart's labels are drawn on top, so one can hide the dot at the end of the arm.
- The page saves nothing, so a reload keeps just the passage. "Start over" doesn't ask first.

## The code

- site/src/physics/ has the rules and their proofs. Start with stance.stet and waterline.stet. vents.stet and survey.stet build on those, and sheet.stet makes the list of weights. strips.stet and rounding.stet hold only proofs about areas, and assumptions.stet lists what floating a ship checks at run time.
- site/src/lesson/ has the passages, questions, goals and gestures, also as plain values.
- site/src/lab.stet has the state, and site/src/views/ draws it. Draw any new slider with `Track`, in track.stet, since a bare one moves under a finger that's scrolling.

The page uses Stet's look, tabs, icons and data table. It leaves extra/gestures and extra/zoomable, which pan and zoom a picture, since a drag here turns the ship or pulls a corner, and the chart and the sliders have to leave a swipe to the browser. It leaves widgets/range_slider, since each slider has one thumb, and widgets/tooltips, since the terms are explained in the text, where a finger can reach them. The weights are a key to a bar, so they're a list and not a table.
