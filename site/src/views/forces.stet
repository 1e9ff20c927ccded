// Weight and buoyancy, and the gap between them. These are drawn with the keel at the origin, but
// they don't turn with the ship.
import ../lesson/wording
import ../physics/curve { Curve }
import ../physics/geometry { Point, Polygon }
import ../physics/stance { Stance }
import ./camera { in_units, pair, points }

// It's hatched so that it doesn't look like water inside the ship.
pub view Submerged(stance: Stance) {
  <pattern
    id="hatch"
    width="7"
    height="7"
    patternUnits="userSpaceOnUse"
    patternTransform="rotate(45)"
  >
    <rect class="wash" width="7" height="7"/>
    <path class="hatch" d="M 3.5 0 V 7"/>
  </pattern>
  <polygon id="submerged" fill="url(#hatch)" points={points(stance.submerged)}/>
}

// The path that the center of buoyancy has taken through the hull since the ship was upright.
pub view Trail(curve: Curve, heel: F64) {
  live trail = Polygon { corners: curve.buoyancy_trail(heel) }.turned(heel)
  live start = in_units(@trail.corners[0])

  <polyline id="trail" points={points(@trail)}/>
  <circle class="trail-start" cx={@start.x} cy={@start.y} r="2.5"/>
}

// `top` and `bottom` are the edges of the view, where the labels are out of the ship's way.
pub view Forces(stance: Stance, top: F64, bottom: F64) {
  live gravity = in_units(stance.gravity)
  live buoyancy = in_units(stance.buoyancy)
  live between = (@gravity.y + @buoyancy.y) / 2.0

  <g class="force buoyancy">
    <Line through={@buoyancy} from={bottom - 15.0} to={@between}>
      "Buoyancy {wording.tonnes(stance.displaced)}"
    </Line>
  </g>
  <g class="force weight">
    <Line through={@gravity} from={top + 15.0} to={@between}>
      "Weight {wording.tonnes(stance.weight)}"
    </Line>
  </g>
  <line
    id="gap"
    class={stance.verdict().name}
    x1={@gravity.x}
    y1={@between}
    x2={@buoyancy.x}
    y2={@between}
  />
  <g class="buoyancy"><Arrow to={@buoyancy} tail_side={1.0}/></g>
  <g class="weight"><Arrow to={@gravity} tail_side={-1.0}/></g>
}

// Letters that are this far apart are clear of each other, and a letter that's this far to the side
// of its center is clear of its arrow.
const letter_room = 18.0

// How far to the right of its center G's letter stands. B's stands as far to the left of its own.
fn letter_shift(stance: Stance) -> F64 {
  if in_units(stance.gravity - stance.buoyancy).length() >= letter_room { return 0.0 }
  if stance.gap > 0 { letter_room } else { -letter_room }
}

// These are drawn last, so that nothing hides them. B's dot is the larger, and shows around G's.
pub view Centers(stance: Stance) {
  live shift = letter_shift(stance)

  <g
    id="center-of-buoyancy"
    class="buoyancy"
    transform="translate({pair(in_units(stance.buoyancy))})"
  >
    <Center letter="B" shift={-@shift} dot_radius={5.0}/>
  </g>
  <g id="center-of-gravity" class="weight" transform="translate({pair(in_units(stance.gravity))})">
    <Center letter="G" shift={@shift} dot_radius={2.5}/>
  </g>
}

// A letter marks the origin. If it has to stand aside, it's tied to a dot there.
view Center(letter: Str, shift: F64, dot_radius: F64) {
  if shift != 0.0 {
    <path class="tie" d="M 0 0 H {shift}"/>
    <circle class="center" r={dot_radius}/>
  }
  <circle class="center" cx={shift} r="7"/>
  <text class="letter" x={shift} aria-hidden="true">{letter}</text>
}

// The line along which a force acts, with its label at one end.
view Line(through: Point, from: F64, to: F64, children: view()) {
  <path class="plumb-line" d="M {through.x} {from} V {to}"/>
  <g transform="translate({through.x} {from})">
    <rect class="tag" x="-59" y="-10" width="118" height="20" rx="10"/>
    <text class="label">children()</text>
  </g>
}

// It pushes on a point, from below if `tail_side` is 1 and from above if it's -1.
view Arrow(to: Point, tail_side: F64) {
  <path
    class="arrow"
    transform="translate({pair(to)}) scale(1 {tail_side})"
    d="M 0 8 l 7 14 h -5 V 64 h -4 V 22 h -5 Z"
  />
}
