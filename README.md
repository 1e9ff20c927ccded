# Why a Hull Rights Itself

A page for seeing a ship's stability before calculating it. Drag a cross section over and let go. The page finds the waterline and the center of the submerged area, and the sideways gap between weight and buoyancy traces the curve of righting arms.

Its seven passages heel the ship, load it until it sinks, reshape its hull, lift its cargo, thaw a half-full tank, divide that tank, and end in a yard with three ships to design. The cargo, tank and divider passages ask where the ship will stop recovering, and then pull it over to your guess and let go. Whatever can be dragged has a slider too.

It's written in Stet, whose pages are experimental, and it has been tried only in Chromium. It has no server and saves nothing, so a reload keeps just the passage. Running it needs Node 22.15 or later.

    stet run --watch                  # serves it at http://127.0.0.1:8080
    stet prove --thorough             # proves the claims
    stet test --thorough --scripts    # runs the tests, some of them in Chromium
    stet release                      # writes the site to site/dist

## Its rules

Each proof is about calls that return. That the physics never panics, for any ship that the controls can make, is only tested.

**Displaced water matches the weight.** It's proved that at every angle, the area under the waterline that's found displaces the ship's weight to within 0.1 t, so the two agree in the whole tonnes that are shown. The search counts in microns, and the proof shows that one micron can't change the area by much. That the formula it uses really is the hull's area, and that the centers of buoyancy and gravity are right, is only tested: against textbook formulas, and against the sea's pressure added up over the plating.

**An overloaded hull sinks.** It's proved that a ship is found to be sinking, at every angle, exactly when its weight is at least what its whole hull displaces, to the nearest tonne. Working out that capacity is only tested.

**Weights add up.** Every item is a whole number of tonnes. It's proved that the listed items add up to the ship's weight, and that lifting the cargo, freezing the tank or dividing it never changes that weight.

**The verdict follows the turning force.** It's proved that the verdict is Righting exactly when the force turns the ship toward upright, Balanced exactly when the force is zero, and Capsizing otherwise. It's also proved that the force's lever is the gap between the two centers to the nearest millimeter, and that a ship is never called Righting while its weight is on the low side of its buoyancy. That a released ship moves the way its verdict says is only tested.

**The limit agrees with the curve.** It's proved that when a ship is said to recover up to an angle, its curve has no capsizing arm at any whole degree before that one, and no righting arm at it. Angles between whole degrees aren't covered.

No proof covers what's drawn or written on the page. Page tests read back the figures, the weights, the curve, the hatched area, both centers and the tank's water. They also check that each guess ends as the page says, and that each goal can be met.

## What it assumes

- The ship has one section for all of its 40 m, in calm seawater of 1.025 t/m³. The deck is watertight, the cargo is lashed, and only the hull floats. It's a lesson, and not a tool for judging a real ship.
- The hull weighs 800 t whatever its shape, with its center at 55% of its depth. The lift and the dividers weigh nothing. The tank is as wide as the hull allows, so reshaping the hull changes how much it holds.
- A ship with nothing in reserve counts as sinking.
- "Stops recovering" is the first whole degree at which the ship no longer rights itself.
- A top-heavy ship that's falling toward its angle of loll is called Capsizing, since the force turns it away from upright.
- The rolling is sped up, and its inertia and damping are made up. A tank's water is drawn slopping about, but the forces take its surface to be level.

## The code

- site/src/physics/ has the rules and their proofs. Start with stance.stet and waterline.stet.
- site/src/lesson/ has the passages, questions, goals and gestures, also as plain values.
- site/src/lab.stet has the state, and site/src/views/ draws it.

The page uses Stet's look, tabs, icons and data table. It leaves extra/gestures and extra/zoomable, which pan and zoom a picture, since a drag here turns the ship or pulls a corner. It leaves widgets/range_slider, since each slider has one thumb, and widgets/tooltips, since the terms are explained in the text, where a finger can reach them. The weights are a key to a bar, so they're a list and not a table.
