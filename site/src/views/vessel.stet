// The parts of the ship. Each is drawn upright, with the keel at the origin.
import ../lesson/question { Question }
import ../physics/geometry { Point }
import ../physics/hull { Hull }
import ../physics/ship { Ship }
import ../physics/stance { Stance }
import ../physics/tank { Tank }
import ../physics/vents { Side, Vents, is_under_water }
import ./camera { in_units, pair, points }

// The wheelhouse is farther along the ship. It shows which way is up, but it doesn't float.
pub view Wheelhouse(hull: Hull) {
  <g class="wheelhouse" transform="translate(0 {in_units(hull.deck_edge()).y})">
    <path class="rigging" d="M 42 -58 V -94 M 34 -73 H 50"/>
    <path class="pennant" d="M 42 -94 l 24 6 l -24 6 Z"/>
    <path class="funnel" d="M -46 -58 l 2 -24 h 20 l 2 24 Z"/>
    <path class="walls" d="M -58 0 V -32 L -66 -58 H 66 L 58 -32 V 0 Z"/>
    <path class="roof" d="M -70 -58 H 70"/>
    for pane in 0..6 {
      <rect class="window" x={pane * 18 - 52} y="-52" width="14" height="12" rx="2"/>
    }
  </g>
}

pub view Interior(hull: Hull) {
  <polygon class="interior" points={points(hull.section())}/>
}

pub view Ballast(ship: Ship) {
  <polygon class="ballast" points={points(ship.ballast_section())}/>
}

pub view Plating(hull: Hull) {
  live floor = in_units(Point { x: hull.width_at(hull.floor()) / 2.0, y: hull.floor() })

  <path class="floor" d="M {pair(@floor)} H {-@floor.x}"/>
  <polygon class="plating" points={points(hull.section())}/>
}

pub view Vent(vents: Vents, hull: Hull, side: Side, maybe_stance: Stance?) {
  live mouth = in_units(vents.mouth(hull, side))
  live is_flooding =
    maybe_stance is some(stance) and is_under_water(vents.mouth(hull, side), stance)

  <g
    id="vent-{side.name}"
    class="vent"
    class.flooding={@is_flooding}
    transform="translate({pair(@mouth)})"
  >
    if @is_flooding { <circle class="alarm" r="11"/> }
    <path class="pipe" d="M 0 0 V {in_units(hull.deck_edge()).y - @mouth.y}"/>
    <circle class="mouth" r="3.5"/>
  </g>
}

// The water's surface is level when the ship is at `heel`.
pub view Water(tank: Tank, hull: Hull, heel: F64) {
  for i, pool in tank.pools(hull, heel) key i {
    <polygon class="pool" class.ice={tank.is_frozen} points={points(pool)}/>
  }
  for i, compartment in tank.compartments(hull) key i {
    <polygon class="compartment" points={points(compartment)}/>
  }
}

pub view Cargo(ship: Ship) {
  live corners = ship.cargo_section().corners.map(in_units)
  live base = @corners[0]
  live height = @base.y - @corners[2].y

  <path class="scissors" d={scissors(in_units(Point { y: ship.hold_floor() }).y, @base.y)}/>
  <g class="cargo" transform="translate(0,{@base.y})">
    <rect class="crate" x={@base.x} y={-@height} width={-2.0 * @base.x} height={@height}/>
    for rib in -3..=3 { <path class="rib" d="M {rib * 12} 0 v {-@height}"/> }
    <path class="platform" d="M {@base.x - 3.0} 0 H {3.0 - @base.x}"/>
  </g>
}

// A dashed outline of the change that a question is about.
pub view Plan(question: Question) {
  if question.after.lift != question.before.lift {
    <polygon class="plan" points={points(question.after.cargo_section())}/>
  }
  if question.after.tank is some(tank) {
    for i, compartment in tank.compartments(question.after.hull)[1..] key i {
      foot = in_units(compartment.corners[0])
      <path class="plan" d="M {pair(foot)} V {in_units(compartment.corners[3]).y}"/>
    }
  }
}

// The legs of the lift that holds the cargo up.
fn scissors(floor: F64, platform: F64) -> Text {
  stages = 3
  var path = ""
  for side in [-30.0, 30.0] {
    path.add("M {side} {floor} ")
    for stage in 1..=stages {
      x = if stage % 2 == 0 { side } else { -side }
      path.add("L {pair(Point { x, y: floor + (platform - floor) * F64(stage) / F64(stages) })} ")
    }
  }

  path
}
