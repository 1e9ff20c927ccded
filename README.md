# Why a Hull Rights Itself

This web page is for trainees at a shipyard, who should see a ship's stability before they calculate it. You tip a ship's cross section over and let go, and the page shows why it comes back, or why it doesn't.

A ship's weight pulls down through a point called G. The sea pushes up through B, the center of the part that's under water. As the ship leans, or *heels*, B moves, and the sideways gap between G and B becomes a lever. That lever is the *righting arm*, and the page draws its length at every angle as a curve. The angle where the ship stops recovering is its *limit*.

In eight passages, you heel the ship, load it, reshape it, lift its cargo, thaw a tank, divide the tank, survey the ship, and design three of your own. It's a lesson, and not a tool for judging a real ship.

## Running it

You need Stet, the language that it's written in, and Node 22.15 or later. In this folder, run:

    stet run

It prints `Open http://127.0.0.1:8080`. Open that address, and try this:

1. The first passage, "Push it over", shows an upright ship that weighs 1,700 t. It's "Balanced".
2. Move the Heel slider under the picture to "30° starboard". The arrow keys move it a degree at a time. The ship is now "Righting", its righting arm is 1.042 m, and the page says "1,771 t·m turns it toward upright."
3. Press "Let go". The ship rocks, and comes to rest at 0°.
4. Move the slider to "100° starboard". The ship is "Capsizing", "Stops recovering" reads "at 76°", and the passage's goal is ticked.
5. Press "Let go" again. The ship rolls over to 180°, and the page says "It’s upside down, and nothing turns it back."

These commands are for working on it:

    stet run --watch                  # serves it as you edit
    stet prove --thorough             # proves the claims
    stet test --thorough --scripts    # runs the tests, some of them in Chromium
    stet release                      # writes the site, which needs no server, to site/dist

Stet's pages are experimental, and this one has been tried only in Chromium. **No real phone has been tried,** so all touch in the tests is emulated.

## What is proved, and what is only tested

A proof covers every ship that the controls can make, and a test covers just the ones that it tries.

| Subject | This is proved | This is only tested |
|-|-|-|
| Floating | The displaced water matches the weight at every angle, and an overloaded hull sinks. | The hull has the measurements on the sliders. |
| Weights | The list adds up exactly, in whole tonnes. | A tank holds the right amount. |
| The verdict | It follows the turning force. | G and B are in the right places. |
| The limit | It agrees with the ship's own curve, to starboard. | It's the same to port. |
| Rolling | A ship that's let go starts to turn with the force. | It ends up where the page says. |
| Questions | The answer is the limit of the ship that you then see. | Each guess ends as its report says. |
| The survey | The flooding angle, the six figures and the pass follow their rules. | Each check's Pass or Fail, and the count of failures, is right. |
| Touch | The finger's rule lets no value through while it may be scrolling. | The chart and the sliders go by that rule. |
| Errors | Floating a ship always ends, and can fail in just four ways. | Those never happen, and nothing else fails. |
| The screen | The words for a verdict and a pass are chosen rightly. | They reach the screen, and all else on it is right. |

The proofs share three gaps:

- **Where G and B are is only tested, and so is GM,** the ship's stiffness near upright. That includes what loose water and dividers do to G. Every arm, verdict, limit and survey figure rests on those. It's proved just that B is worked out from the hatched shape, and G from the ship at that heel. Tests compare them with textbook formulas, the sea's pressure on the plating, and the energy that heeling stores.
- **The curve, and all that's read from it, is proved only at whole degrees to starboard.** It's proved that you can hold a ship only at a whole degree, but a rolling ship passes between them.
- **That a ship is turned by the right angle is only tested,** since the prover can't follow `sin` and `cos`. Turning it is proved to keep its area, which the proofs take to be the trapezoid formula over its sides.

## The rules

The rules that are marked ✓ are proved, within those gaps. The rest are only tested, unless they say otherwise.

### Floating and sinking

- ✓ The hull under the waterline displaces the weight to within 0.1 t, so the two agree in whole tonnes. The hatched shape is that part of the hull, and as it's drawn it's within 0.3 t. Tests find 0.01 t.
- ✓ A hull's *capacity* is within 0.7 t of what all of it displaces. A ship sinks exactly when it weighs that much or more, and any other has a waterline.
- ✓ Floating a ship can fail only if a sine and cosine are off the unit circle, the ballast doesn't fit in the hull, something with weight has no center, or G or B is over 20 m from the keel, sideways. Those four are checked on every call.

### The list of weights

Load, Tank, Dividers, Survey and the Yard list the ship's weights, under a bar that has a piece for each line.

- ✓ The hull, and any ballast or cargo, have one line each, with their own weight. A tank has a line for each compartment, less than a tonne from an even share, or none if it's empty or switched off.
- ✓ Lifting the cargo, freezing the tank or dividing it never changes the ship's weight.
- A divided tank's lines are "Tank 1", "Tank 2" and so on, from port to starboard. Any tonnes that are left over go one each to the first lines, so 535 t in three reads 179 t, 178 t and 178 t. The ship is still floated with the same water in each.
- The lines are the same frozen or thawed, at any heel, afloat or sinking.
- A tank that's switched off counts for nothing, and comes back as it was. "Start over" forgets it.

### The verdict and the outlook

✓ The turning force is the weight times the righting arm, which is rounded to a millimeter, so an arm under half a millimeter counts as 0. The *verdict* is Righting when that force turns the ship toward upright, Balanced when it's zero, and Capsizing otherwise. So a ship is never called Righting while G is on the low side of B, or Capsizing while it's on the high side. A top-heavy ship that's falling toward a lean where it can rest is Capsizing too.

✓ The *outlook* is the sentence that says what will become of a ship that floats. It's read from the curve like this:

| The ship is said to | Exactly when |
|-|-|
| be unable to stay upright | It's never Righting short of 90°. |
| right itself from any angle | It starts Righting short of 90°, and is never Capsizing up to 179°. |
| recover until a limit | It starts Righting short of 90°, and is Capsizing later but not earlier. The limit is the degree after the last Righting one before that. |
| *loll*, or rest at a lean | It's Capsizing at first, and starts Righting short of 90°. The lean is the degree nearest to that change, and any limit is found as above. |
| risk falling too far as it lolls | It has a limit, and its arms short of the limit add up to zero or less. |

- ✓ Once a ship has started Righting, it's never Capsizing short of its limit, though it may be Balanced there. From its limit on, it's Capsizing before it's ever Righting again.
- A ship that's let go short of its limit comes back, and a lolling ship with no caution never falls as far as its limit. An upturned ship doesn't come back when the page says that nothing turns it back.
- GM is the slope of the curve at upright, so it can be positive on a ship that's Capsizing a degree later. If a ship lolls or can't stay upright, and its GM shows as 0.01 m or more, its outlook says why.

### Vents and the survey

In Survey and the Yard, a ship has a vent on each side of its deck.

- ✓ The vents' mouths are where the sliders say. Moving them leaves the ship that's weighed and floated, and its roll, as they were.
- ✓ The *flooding angle* is the first whole degree at which a mouth is at or under the waterline, and the angle of the deck's edge is found in the same way. That a ship has both is checked on every call.
- ✓ The draft is the upright waterline to the nearest centimeter, and the freeboard is the rest of the depth.
- ✓ The page says "Passes the survey." just when the ship floats, and each of these figures, rounded as it's shown, reaches its least.

| Check | Least |
|-|-|
| Area from 0° to 30° | 0.055 m·rad |
| Area from 0° to 40° | 0.090 m·rad |
| Area from 30° to 40° | 0.030 m·rad |
| Longest arm from 30° on | 0.200 m |
| Angle of the longest arm | 25° |
| GM | 0.15 m |

- ✓ Only the arms at whole degrees up to and including the flooding angle count. Areas join them by straight lines, negative arms subtract, and an area with no span left is 0.000.
- ✓ The fourth check has a dash if the ship floods short of 30°. The fifth takes the first of equal arms, and has a dash if none is positive. A dash fails.
- ✓ A ship that passes has no vent under water by 30°, and is Righting somewhere short of 90°. It isn't proved that such a ship never lolls.

### Questions and goals

Cargo, Tank and Dividers ask where the ship will stop recovering, and then pull it over to your guess and let go. The other passages set goals.

- ✓ A question's ship can't be changed until the question is answered. That the ship has a limit to ask about is checked on every call.
- On a screen of at least 320 by 340, answering scrolls the ship's whole picture into sight, unless it's there already. The report takes the focus either way. For half a second after that scroll, a press where the button was does nothing, so that a double tap can't seize the ship.
- ✓ Only a ship that passes can meet a goal in Survey or the Yard, but for the river barge, which is exempt.
- Load's goal and Survey's first ask for the heaviest cargo, which in Survey is 1,260 t. They're ticked only once they've been met for one second without a break, with their passage open, however the cargo was set. Heeling is no break.
- Other goals are ticked at once. Every tick stays until "Start over", even if the ship is changed.

### The controls

- Whatever can be dragged has a slider too, and the keyboard keeps its focus at the Heel slider and its buttons.
- Every goal can be met with a mouse alone, or a finger alone. Cargo has more values than its track has pixels, so it also has buttons that add or remove 10 t, and stop at 0 t and 3,000 t.
- Scrolling never changes a ship, a guess or a goal. A swipe up or down from the chart or a slider only scrolls, or does nothing at the page's end. So a finger or a pen sets a value when it lifts from a tap, or once it has gone 16 pixels farther sideways than up or down. One that joins a scroll, or stops the page as it glides, isn't a tap. A real glide was tried only by hand, in Chromium.
- ✓ A finger that has gone at least as far up or down as sideways isn't then taken for a drag, and lifting one that's scrolling gives no value.
- A drag in the ship's picture turns or reshapes the ship, and doesn't scroll.
- Pulling down is set not to reload the page, but that hasn't been tried.

### The layout

- Nothing hides G's or B's letter. Within 0.9 m of each other they stand aside, and dots mark their true places.
- The chart's labels don't overlap. They're drawn on top, so one can hide the dot at the end of the arm.
- A phone shows all eight tabs and all six compartments' lines. At 1366 by 768, the survey's summing-up stays in sight.

## What it assumes

- The ship has one section for all of its 40 m, in calm seawater of 1.025 t/m³. The cargo is lashed, and only the hull floats.
- The deck is watertight, even with vents. When one is under water, the page warns that a real ship would be flooding, but this one weighs the same and rolls as before.
- The hull weighs 800 t whatever its shape, with its center at 55% of its depth. The lift and the dividers weigh nothing. The tank is as wide as the hull allows, so reshaping the hull changes how much it holds.
- The waterline is found to about a micron, so a mouth or a deck's edge that's within 5 microns of it is at it.
- No sea is perfectly calm, so a ship that's balanced drifts to the next whole degree at which there's a force, if that force would carry it on.
- The rolling is sped up, and its inertia and damping are made up. A tank's water is drawn slopping about, but the forces take its surface to be level.

## Its limits

- A curve that turns Righting again past the limit has a second hump, which the outlook leaves out. So a ship that "turns over" may be caught by one, and a few come all the way back. "Strongest" is the peak of the whole curve, even past the limit.
- The caution about a lolling ship's fall ignores the sea's drag, so a ship that gets it may still stop at its lean.
- A ship whose first degrees are Balanced still "recovers", though it may rest a few degrees over. The Tank passage's ship does, with its thawed tank 10% full.
- A sinking ship has no waterline, so it gets no warning about its vents.
- Cargo is on deck only when its base is at or above the deck. Cargo that's a few centimeters lower looks as if it's on deck, but doesn't meet the Yard's order.
- The bar draws no piece under 4 pixels wide with its seam, so a very light one looks heavier than it is. The bar as a whole still ends at the ship's weight.
- The page saves nothing, so a reload keeps just the passage. "Start over" doesn't ask first.

## A map of the code

It's all under site/src, and a file's tests are beside it.

- physics/ has the physical rules and their proofs. Start with stance.stet and waterline.stet. curve.stet, vents.stet and survey.stet build on those, and sheet.stet makes the list of weights. strips.stet and rounding.stet hold only proofs about areas, and assumptions.stet lists the four ways that floating can fail.
- lesson/ has the passages, settings, questions, goals and gestures, also as plain values. passage.stet says what each passage allows, and bench.stet is one passage's experiment.
- lab.stet holds the experiments' state, and ticks.stet the goals' ticks.
- app.stet and views/ draw the page. A view keeps only the state of a gesture that's under way. Draw any new slider with `Track`, in track.stet, since a bare one moves under a finger that's scrolling. It and the chart both wait by means of finger.stet.
- reader.tests has the helpers with which every page test works the page and reads it. app.tests, reach.tests and scrolling.tests try the whole page, and extremes.tests floats ships with every slider at its ends.

The page uses Stet's look, tabs, icons and data table. It leaves extra/gestures and extra/zoomable, which pan and zoom a picture, since a drag here turns the ship or pulls a corner, and the chart and the sliders have to leave a swipe to the browser. It leaves widgets/range_slider, since each slider has one thumb, and widgets/tooltips, since the terms are explained in the text, where a finger can reach them. The weights are a key to a bar, so they're a list and not a table.
