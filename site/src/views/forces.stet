// Weight and buoyancy, and the gap between them. These are drawn with the keel at the origin too,
// but they don't turn with the ship.
import ../lesson/wording
import ../physics/stance { Stance }
import ./camera { in_units, pair, points }

const arrow_length = 84.0

// It's hatched so that it doesn't look like water inside the ship.
pub view Submerged(stance: Stance) {
  <pattern
    id="hatch"
    width="7"
    height="7"
    patternUnits="userSpaceOnUse"
    patternTransform="rotate(45)"
  >
    <rect class="wash" width="7" height="7"/>
    <path class="hatch" d="M 3.5 0 V 7"/>
  </pattern>
  <polygon class="submerged" fill="url(#hatch)" points={points(stance.submerged)}/>
}

pub view Forces(stance: Stance) {
  live gravity = in_units(stance.gravity)
  live buoyancy = in_units(stance.buoyancy)
  live between = (@gravity.y + @buoyancy.y) / 2.0

  <path class="plumb-line weight" d="M {pair(@gravity)} V {@between}"/>
  <path class="plumb-line buoyancy" d="M {pair(@buoyancy)} V {@between}"/>
  <line
    class="gap {stance.verdict().name}"
    x1={@gravity.x}
    y1={@between}
    x2={@buoyancy.x}
    y2={@between}
  />
  <g class="force buoyancy" transform="translate({pair(@buoyancy)})">
    <Force letter="B" label="Buoyancy {wording.tonnes(stance.displaced)}" tail_side={1.0}/>
  </g>
  <g class="force weight" transform="translate({pair(@gravity)})">
    <Force letter="G" label="Weight {wording.tonnes(stance.weight)}" tail_side={-1.0}/>
  </g>
}

// An arrow that pushes on the origin, from below if `tail_side` is 1 and from above if it's -1.
view Force(letter: Str, label: Str, tail_side: F64) {
  <path
    class="arrow"
    transform="scale(1 {tail_side})"
    d="M 0 8 l 7 14 h -5 V {arrow_length} h -4 V 22 h -5 Z"
  />
  <circle r="7"/>
  <text class="letter" aria-hidden="true">{letter}</text>
  <g transform="translate(0 {tail_side * (arrow_length + 8.0)})">
    <rect class="tag" x="-59" y="-10" width="118" height="20" rx="10"/>
    <text class="label">{label}</text>
  </g>
}
