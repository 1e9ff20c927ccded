# Why a Hull Rights Itself

A page for seeing a ship's stability before calculating it. Drag a cross section over and let go. The page finds the waterline and the center of the submerged area, and the sideways gap between weight and buoyancy traces the curve of righting arms.

Its eight passages heel the ship, load it until it sinks, reshape its hull, lift its cargo, thaw a half-full tank, divide that tank, survey a ship whose vents can flood, and end in a yard with three ships to design. The cargo, tank and divider passages ask where the ship will stop recovering, and then pull it over to your guess and let go. Whatever can be dragged has a slider too.

It's written in Stet, whose pages are experimental, and it has been tried only in Chromium. It has no server. Running it needs Node 22.15 or later.

    stet run --watch                  # serves it at http://127.0.0.1:8080
    stet prove --thorough             # proves the claims
    stet test --thorough --scripts    # runs the tests, some of them in Chromium
    stet release                      # writes the site to site/dist

## The list of weights

Load, Tank, Dividers, Survey and the Yard list the ship's weights, under a bar that has a piece for each line. A divided tank has a line for each compartment in place of its own: "Tank 1", "Tank 2" and so on, from port to starboard. A tank that's empty or switched off has none. The lines are the same frozen or thawed, at any heel, afloat or sinking.

The compartments share the water evenly, but the lines are whole tonnes and have to add up exactly. So any tonnes that are left over go one each to the first lines, and 535 t in three compartments reads 179 t, 178 t and 178 t. That's only how they're listed: the ship is floated with the same water in each.

## Vents and the survey

In Survey and the Yard, a ship has a vent on each side of its deck. Its flooding angle is the first whole degree at which a vent's mouth is at or under the waterline. It passes the survey if it floats, and each of six figures, rounded as it's shown, reaches its least:

| Check | Least |
|-|-|
| Area from 0° to 30° | 0.055 m·rad |
| Area from 0° to 40° | 0.090 m·rad |
| Area from 30° to 40° | 0.030 m·rad |
| Longest arm from 30° on | 0.200 m |
| Angle of the longest arm | 25° |
| GM | 0.15 m |

Only the arms at whole degrees up to and including the flooding angle count. Areas join them by straight lines, negative arms subtract, and an area with no span left is 0.000. The fourth check has a dash if the ship floods short of 30°. The fifth takes the first of equal arms, and has a dash if none is positive. A dash fails. The Yard's deck cargo and lifeboat have to pass, and its river barge is exempt.

## Its rules

The proofs cover every ship that the controls can make. Most are about calls that return, and the last rule here says when floating a ship might not.

**Displaced water matches the weight.** It's proved that at every angle, the area under the waterline that's found displaces the ship's weight to within 0.1 t, so the two agree in the whole tonnes that are shown. That search rounds the hull to microns. It's also proved that the shape to be hatched is the hull cut at that same line, and that by its own area it displaces the weight to within 0.3 t. Tests find that it's within 0.01 t.

**An overloaded hull sinks.** It's proved that a ship is found to be sinking, at every angle, exactly when its weight is at least its capacity. At every heel, that capacity is within 0.7 t of what the whole section displaces. So a ship that's said to sink has less than a tonne to spare with all of its hull under water, and for any other ship a waterline is found. That the section has the measurements on the sliders is only tested, against a formula.

**Weights add up.** Every item is a whole number of tonnes. It's proved that whatever has weight is counted once, with its own weight, and that the items add up to the ship's weight, as do the lines that list them. Lifting the cargo, freezing the tank or dividing it never changes that weight. How much a tank holds is only tested.

**Each compartment has a line.** It's proved that a tank with water in it has exactly as many lines as compartments, each less than a tonne from an even share, and that an empty or missing tank has none. The hull, and any ballast or cargo, have one line each, with their own weight. The lines' names and order, and which of them take the tonnes that are left over, are only tested.

**The verdict follows the turning force.** It's proved that the word for the verdict is Righting exactly when the force turns the ship toward upright, Balanced exactly when the force is zero, and Capsizing otherwise. The force is the weight times the gap between G and B, to the nearest millimeter. A ship is never called Righting while G is on the low side of B, Capsizing while it's on the high side, or Balanced while they're a millimeter apart sideways. A ship that's let go starts to turn the way that the force does. The rest of its roll is only tested.

B is proved to be worked out from the hatched shape, and G from the ship at that heel. The formulas for those two centers, and GM, are only tested: against textbook formulas, the sea's pressure added up over the plating, and the energy that heeling stores.

**The limit agrees with the curve.** It's proved that the curve holds this ship's own righting arm at each whole degree, and that only one outlook, with one set of angles, fits it. At those degrees:

| The ship is said to | Exactly when |
|-|-|
| sink | it's found to be sinking |
| recover until a limit | it starts Righting short of 90° with no Capsizing before that, and is Capsizing at some later degree up to 179°. The limit is just after the last Righting degree before the first of those |
| right itself from any angle | it starts in the same way, and is never Capsizing up to 179° |
| loll | it's Capsizing at first, and starts Righting short of 90°. The lean is the degree nearest to where it starts Righting. Its limit, if it has one, is found in the same way |
| risk falling too far | it lolls and has a limit, and its arms short of that limit add up to zero or less |
| be unable to stay upright | it's never Righting short of 90° |

So a ship that has started Righting is never Capsizing short of its limit, and from its limit on it's Capsizing before it's ever Righting again. That a ship that lolls with no caution never falls from upright as far as its limit is only tested, on generated ships with their cargo as high as it goes without a warning.

An upturned ship that's Balanced is told that nothing turns it back only if its curve wouldn't start it back. It's proved that the curve is read as starting it back from any heel past 90° that it's said to recover from. That the sentence follows that reading, and that the ship does, are only tested.

Angles between whole degrees aren't covered. It's proved that a reader can hold a ship only at a whole degree, but a rolling ship passes between them. The curve is traced to starboard, and that port is the same is only tested. It's also proved that a question's ship can't be changed before it's answered, and that the answer is the limit of the ship that's then on the bench.

**A ship floods at its flooding angle, and not before.** It's proved that at whole degrees to starboard, neither mouth is at or under the waterline short of that angle, and one is at it. The deck's edge is proved in the same way, and so is that the mouths are where the sliders say. That port is the same is only tested. So is that there's always such an angle, which is also checked at run time.

**A ship passes exactly when it floats and all six figures reach their least.** That's proved of the rounded figures, and so is that the summing-up says "Passes the survey." just then. It's proved that the survey keeps the curve's arms up to the flooding angle and no others, and that each figure and dash follows from those, or from GM, as the rules above say. A ship that passes never has a vent under water by 30° to starboard, and is never one that can't stay upright. No goal in Survey or the Yard is met by a ship that fails, but for the river barge's. The draft is proved to be the upright waterline to the nearest centimeter, and the freeboard to be the rest of the depth. Printing the figures and each check's result, the count of failures, the outlook's sentence about the vents, and that the heaviest cargo that passes is 1,260 t are only tested.

**Vents change nothing else.** They're no part of the ship that's weighed and floated, and it's proved that moving them leaves that ship and its roll as they were.

**Every ship floats or sinks.** It's proved that floating a ship always ends, and can panic only if one of four things is false:

- A sine and cosine lie on the unit circle.
- The ballast fits in the hull.
- Whatever has weight has a center.
- G and B are within 20 m of the keel, sideways.

Those are checked at run time. That they always hold is only tested, on generated ships and with every slider at its ends, down to a tonne or two in reserve. That rolling, dragging and drawing never panic is only tested.

### Where the proofs stop

They take "area" to mean the trapezoid formula over a polygon's sides, and prove that heeling doesn't change it. The prover can't follow `sin` and `cos`, so that a ship is turned by the right angle is only tested.

No proof covers what's drawn or written on the page, or which ship lab.stet hands to the physics. Page tests read back the figures, the weights, the curve, the hatched area, both centers and the tank's water, and heel a ship to see its outlook borne out. Tests also check that each guess ends as the page says, that each goal can be met, that a positive GM is explained when it should be, that a refitted tank is the same tank, that nothing hides G's or B's letter, and that the keyboard keeps its focus at the helm. Others read back the survey and the vents' warning, and check that no chart labels overlap or have anything drawn over them, that a phone shows all eight tabs and all six compartments' lines, and that the summing-up stays in sight at 1366 by 768.

## What it assumes

- The ship has one section for all of its 40 m, in calm seawater of 1.025 t/m³. The deck is watertight, even with vents, the cargo is lashed, and only the hull floats. It's a lesson, and not a tool for judging a real ship.
- The hull weighs 800 t whatever its shape, with its center at 55% of its depth. The lift and the dividers weigh nothing. The tank is as wide as the hull allows, so reshaping the hull changes how much it holds.
- A tank that's switched off counts for nothing, and comes back as it was. "Start over" forgets it.
- A ship with nothing in reserve counts as sinking.
- An arm under half a millimeter counts as 0, and reads Balanced. Balanced degrees alone don't end a recovery, so a ship may read Balanced short of its limit.
- The waterline is found to about a micron, so a mouth or a deck's edge that's within 5 microns of it is at it.
- A top-heavy ship that's falling toward its angle of loll is called Capsizing, since the force turns it away from upright.
- GM is the slope of the curve at upright, so it can be positive on a ship that's Capsizing a degree later. If a ship lolls or can't stay upright, and its GM shows as 0.01 m or more, its outlook says why.
- No sea is perfectly calm, so a ship that's balanced drifts to the next whole degree at which there's a force, if that force would carry it on.
- When G and B are within 0.9 m of each other, their letters stand aside, and dots mark their true places.
- The rolling is sped up, and its inertia and damping are made up. A tank's water is drawn slopping about, but the forces take its surface to be level.

## Its limits

- No water comes aboard through a vent. The page warns that a real ship would be flooding, but this one weighs the same and rolls as before.
- A sinking ship has no waterline, so it gets no warning about its vents.
- A loll begins short of 90°. A ship that would fall that far before it starts to right itself has overturned, and isn't said to loll.
- The outlook is read from the curve alone, and a second hump stays out of it. So a ship that "turns over" may be caught by one, and a few come all the way back. The caution about a fall ignores the sea's drag, so a ship that gets it may still stop at its lean.
- A ship whose first degrees are Balanced still "recovers", though it may rest a few degrees over. The Tank passage's ship does, with its thawed tank 10% full.
- The bar draws no piece under 4 pixels wide with its seam, so a very light one looks heavier than it is. The bar as a whole still ends at the ship's weight.
- The chart's labels are drawn on top, so one can hide the dot at the end of the arm.
- The page saves nothing, so a reload keeps just the passage. "Start over" doesn't ask first.

## The code

- site/src/physics/ has the rules and their proofs. Start with stance.stet and waterline.stet. vents.stet and survey.stet build on those, and sheet.stet makes the list of weights. strips.stet and rounding.stet hold only proofs about areas, and assumptions.stet lists what floating a ship checks at run time.
- site/src/lesson/ has the passages, questions, goals and gestures, also as plain values.
- site/src/lab.stet has the state, and site/src/views/ draws it.

The page uses Stet's look, tabs, icons and data table. It leaves extra/gestures and extra/zoomable, which pan and zoom a picture, since a drag here turns the ship or pulls a corner. It leaves widgets/range_slider, since each slider has one thumb, and widgets/tooltips, since the terms are explained in the text, where a finger can reach them. The weights are a key to a bar, so they're a list and not a table.
