// What each passage says, with its controls in their places.
import ../lesson/passage { Passage }
import ./checks { Checks }
import ./controls { FreezeSwitch, Sliders, TankSwitch }
import ./goals { Goals }
import ./logbook { Logbook }
import ./outlook { OutlookSentence }
import ./quiz { Quiz }
import ./weights { Weights }

pub view Prose(passage: Passage) {
  match passage {
    :heel => <Heel/>
    :load => <Load/>
    :shape => <Shape/>
    :cargo => <Cargo/>
    :tank => <Tank/>
    :dividers => <Dividers/>
    :survey => <Survey/>
    :yard => <Yard/>
  }
}

view G() { <b class="weight">"G"</b> }
view B() { <b class="buoyancy">"B"</b> }

view Heel() {
  <p>
    "This is a slice through a ship, seen from astern. "
    <strong>"Take hold of it, tip it, and let go."</strong>
  </p>
  <p>
    "Its " <b class="weight">"weight"</b> " pulls down through one point, " <G/>
    ", which is fixed in the ship. The sea’s " <b class="buoyancy">"buoyancy"</b>
    " pushes up just as hard through " <B/>
    ", the center of the hatched area under the waterline."
  </p>
  <p>
    "As the ship heels, that area changes shape, and "
    <B/>
    " leaves a trail toward the low side. The "
    "two forces no longer line up. The sideways gap between them is a lever, the "
    <b class="lever">"righting arm"</b> ", and the chart traces its length as you go."
  </p>
  <p>"Keep pushing. Somewhere " <G/> " overtakes " <B/> ", and the lever changes sides."</p>
  <Goals/>
  <Assumptions/>
}

view Assumptions() {
  <details>
    <summary>"What this model leaves out"</summary>
    <small>
      "The ship has this section for all of its 40 m, in calm seawater. Its deck is watertight, "
      "its cargo is lashed, and only its hull floats. A real ship would usually flood through a "
      "hatch or a vent well before these angles. The rolling is sped up, and the forces treat a "
      "tank’s surface as level even while you see it slop."
    </small>
  </details>
}

view Load() {
  <p>
    "A hull settles until the water that it pushes aside weighs exactly what the ship does. "
    "Heel it and the waterline moves, but the hatched area stays the same size."
  </p>
  <p>
    "The dry part of the hull is all that it has in reserve. " <strong>"Add cargo"</strong>
    ", and watch the curve flatten: with the deck close to the sea, " <B/> " has nowhere to go. "
    "This deck is sealed, but a real one isn’t, and the Survey passage shows what that costs."
  </p>
  <Sliders/>
  <Weights/>
  <Goals/>
}

view Shape() {
  <p>
    "The shape of the hull decides how far " <B/> " can travel. "
    <strong>"Drag its corners"</strong> ", and compare the new curve with the dashed one."
  </p>
  <p>
    "Width makes the curve start steeply, which is called stiffness. But the lever soon stops "
    "growing once the deck’s edge is under water, so it’s a high side that keeps a ship "
    "recovering at large angles."
  </p>
  <Sliders/>
  <OutlookSentence/>
  <Goals/>
}

view Cargo() {
  <p>
    "With its cargo on the floor of the hold, this ship can be laid flat on its side and still "
    "come back. Suppose that we lift that cargo by 5 m. Nothing gets heavier, and the waterline "
    "doesn’t move."
  </p>
  <Quiz>
    <p>
      <B/> " follows just the same path as before, but " <G/> " is higher, so it swings out "
      "farther and overtakes " <B/> " sooner."
    </p>
    <p>
      <strong>"Lift it higher still,"</strong> " and the curve starts below zero. Now the ship "
      "falls from upright by itself, and leans where the lever returns. That’s called lolling."
    </p>
    <Sliders/>
    <OutlookSentence/>
  </Quiz>
}

view Tank() {
  <p>
    "Here’s a wider ship, with cargo on deck and a half-full tank below. The tank is frozen, so "
    "its water stays where it is. Suppose that it thaws, and not a drop is added."
  </p>
  <Quiz>
    <p>
      "Loose water runs to the low side, and takes " <G/> " with it, chasing " <B/>
      ". That’s the free surface effect. " <strong>"Rock the ship,"</strong>
      " and then fill the tank to the brim: with nowhere to run, water is as good as ice."
    </p>
    <p>
      "The curve still falls short of the dashed one, because the added water sets the "
      "deck nearer the sea. " <strong>"Freeze the full tank,"</strong>
      " and see the curve stay put."
    </p>
    <Sliders/>
    <FreezeSwitch/>
  </Quiz>
  <Weights/>
}

view Dividers() {
  <p>
    "A tank can’t always be kept full, so shipbuilders put walls along it. This is the same ship "
    "with the same loose water. Suppose that two thin dividers split its tank into three."
  </p>
  <Quiz>
    <p>
      "All of the water still moves, but none of it gets far. Three compartments lose only a ninth "
      "of the stiffness that one did, and four would lose a sixteenth."
    </p>
    <p><strong>"Try other numbers."</strong> " The first divider does more than all the rest."</p>
    <Sliders/>
    <Logbook/>
  </Quiz>
  <Weights/>
}

view Survey() {
  <p>
    "A real deck has vents. Its height above the sea is the " <b>"freeboard"</b>
    ", and the less there is, the sooner a vent dips under and the ship starts " <b>"flooding"</b>
    ". " <strong>"Add cargo, and move the vents."</strong>
  </p>
  <Goals/>
  <Sliders/>
  <OutlookSentence/>
  <Checks/>
  <p>
    "The "
    <b>"area under the curve"</b>
    " is the work that’s needed to heel the ship, which a gust "
    "or a wave would have to do. A surveyor asks for enough of it short of the flooding angle, where the first vent goes under."
  </p>
  <p>
    <b>"GM"</b> " is how steeply the curve starts. At a small heel, the sea pushes up through a "
    "point called the metacenter, M, and GM is its height above " <G/> "."
  </p>
  <Weights/>
}

view Yard() {
  <p>"Three orders have come in, and everything can be changed. That includes iron ballast."</p>
  <Goals/>
  <div class="switches">
    <TankSwitch/>
    <FreezeSwitch/>
  </div>
  <Sliders/>
  <OutlookSentence/>
  <Checks/>
  <Weights/>
}
