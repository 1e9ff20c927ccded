// Weight and buoyancy, and the gap between them. These are drawn with the keel at the origin too,
// but they don't turn with the ship.
import ../lesson/wording
import ../physics/stance { Stance }
import ./camera { in_units, pair, points }

const arrow_length = 84.0

pub view Submerged(stance: Stance) {
  <polygon class="submerged" points={points(stance.submerged)}/>
}

pub view Forces(stance: Stance) {
  live gravity = in_units(stance.gravity)
  live buoyancy = in_units(stance.buoyancy)

  <path class="plumb-line" d="M {pair(@buoyancy)} V {@gravity.y}"/>
  <line
    class="gap {stance.verdict().name}"
    x1={@gravity.x}
    y1={@gravity.y}
    x2={@buoyancy.x}
    y2={@gravity.y}
  />
  <g class="force buoyancy" transform="translate({pair(@buoyancy)})">
    <Force letter="B" label="Buoyancy {wording.tonnes(stance.displaced)}" tail_side={1.0}/>
  </g>
  <g class="force weight" transform="translate({pair(@gravity)})">
    <Force letter="G" label="Weight {wording.tonnes(stance.weight)}" tail_side={-1.0}/>
  </g>
}

// An arrow that pushes on the origin, from below if `tail_side` is 1 and from above if it's -1.
view Force(letter: Str, label: Str, tail_side: F64) {
  <path
    class="arrow"
    transform="scale(1 {tail_side})"
    d="M 0 8 l 7 14 h -5 V {arrow_length} h -4 V 22 h -5 Z"
  />
  <circle r="7"/>
  <text class="letter" aria-hidden="true">{letter}</text>
  <g transform="translate(0 {tail_side * (arrow_length + 8.0)})">
    <rect x="-59" y="-10" width="118" height="20" rx="10"/>
    <text class="label">{label}</text>
  </g>
}
