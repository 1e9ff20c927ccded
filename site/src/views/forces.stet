// Weight and buoyancy, and the gap between them. These are drawn with the keel at the origin, but
// they don't turn with the ship.
import ../lesson/wording
import ../physics/curve { Curve }
import ../physics/geometry { Point, Polygon }
import ../physics/stance { Stance }
import ./camera { in_units, pair, points }

// It's hatched so that it doesn't look like water inside the ship.
pub view Submerged(stance: Stance) {
  <pattern
    id="hatch"
    width="7"
    height="7"
    patternUnits="userSpaceOnUse"
    patternTransform="rotate(45)"
  >
    <rect class="wash" width="7" height="7"/>
    <path class="hatch" d="M 3.5 0 V 7"/>
  </pattern>
  <polygon id="submerged" fill="url(#hatch)" points={points(stance.submerged)}/>
}

// The path that the center of buoyancy has taken through the hull since the ship was upright.
pub view Trail(curve: Curve, heel: F64) {
  live trail = Polygon { corners: curve.buoyancy_trail(heel) }.turned(heel)
  live start = in_units(@trail.corners[0])

  <polyline id="trail" points={points(@trail)}/>
  <circle class="trail-start" cx={@start.x} cy={@start.y} r="2.5"/>
}

// `top` and `bottom` are the edges of the view, where the labels are out of the ship's way.
pub view Forces(stance: Stance, top: F64, bottom: F64) {
  live gravity = in_units(stance.gravity)
  live buoyancy = in_units(stance.buoyancy)
  live between = (@gravity.y + @buoyancy.y) / 2.0

  <g class="force buoyancy">
    <Line through={@buoyancy} from={bottom - 15.0} to={@between}>
      "Buoyancy {wording.tonnes(stance.displaced)}"
    </Line>
  </g>
  <g class="force weight">
    <Line through={@gravity} from={top + 15.0} to={@between}>
      "Weight {wording.tonnes(stance.weight)}"
    </Line>
  </g>
  <line
    id="gap"
    class={stance.verdict().name}
    x1={@gravity.x}
    y1={@between}
    x2={@buoyancy.x}
    y2={@between}
  />
  <g id="center-of-buoyancy" class="buoyancy" transform="translate({pair(@buoyancy)})">
    <Arrow letter="B" tail_side={1.0}/>
  </g>
  <g id="center-of-gravity" class="weight" transform="translate({pair(@gravity)})">
    <Arrow letter="G" tail_side={-1.0}/>
  </g>
}

// The line along which a force acts, with its label at one end.
view Line(through: Point, from: F64, to: F64, children: view()) {
  <path class="plumb-line" d="M {through.x} {from} V {to}"/>
  <g transform="translate({through.x} {from})">
    <rect class="tag" x="-59" y="-10" width="118" height="20" rx="10"/>
    <text class="label">children()</text>
  </g>
}

// It pushes on the origin, from below if `tail_side` is 1 and from above if it's -1.
view Arrow(letter: Str, tail_side: F64) {
  <path class="arrow" transform="scale(1 {tail_side})" d="M 0 8 l 7 14 h -5 V 64 h -4 V 22 h -5 Z"/>
  <circle class="center" r="7"/>
  <text class="letter" aria-hidden="true">{letter}</text>
}
