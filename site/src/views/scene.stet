// The ship in the sea, with the verdict on it.
import icons { Icon }
import ../lab
import ../lesson/drag { Drag, Handle, Pull, Turn }
import ../lesson/wording
import ../physics/geometry { Point }
import ../physics/vents { Side }
import ./backdrop { Bubbles, Sea, Sky }
import ./camera { pair }
import ./forces { Centers, Forces, Submerged, Trail }
import ./handles { Handles }
import ./hint { Hint }
import ./vessel { Ballast, Cargo, Interior, Plan, Plating, Vent, Water, Wheelhouse }

live keel = camera.keel_position(lab.ship, lab.heel, lab.stance)
live pan = camera.pan(lab.ship, lab.heel, @keel, vents: lab.vents)

// A knob hears a press just before the scene does, but only the scene knows where it was.
var pressed_handle: Handle? = none

fn press(event: PointerEvent) {
  pressed = @pressed_handle.take()
  if event.button != 0 { return }

  point = camera.point_under(event)
  if pressed is some(handle) {
    pull = Pull { handle, start: point, heel: lab.heel, ship: lab.ship }
    lab.grab(Drag { pointer: event.id, grip: :pulling(pull) })
  } else if lab.stance is not none {
    pivot = camera.in_world(@keel - Point { y: @pan }) + camera.middle_of(lab.ship).turned(lab.heel)
    lab.grab(Drag { pointer: event.id, grip: :turning(Turn { pivot, last: point }) })
  }
}

pub view Scene() {
  <div id="picture" class="scene" class.vented={lab.vents is not none}>
    <svg
      id="scene"
      viewBox="{-camera.width / 2.0} {-camera.sky_height} {camera.width} {camera.height}"
      role="img"
      aria-label="The ship’s cross section, at a heel of {wording.heel(lab.heel)}"
      class.sunk={lab.stance is none}
      class.hauled={lab.roll.motion is :hauled(_, _)}
      class.dragging={lab.is_dragging}
      on.pointerdown={press(event)}
      on.pointermove={if lab.is_dragging { lab.drag_to(event.id, camera.point_under(event)) }}
      on.pointerup={lab.release(event.id)}
      on.pointercancel={lab.release(event.id)}
    >
      <g transform="translate(0 {-@pan})"><World/></g>
      if lab.traced < 5 { <Hint/> }
    </svg>
    <Verdict/>
  </div>
}

// From back to front.
view World() {
  live top = @pan - camera.sky_height - @keel.y

  <Sky/>
  <Aboard><Wheelhouse hull={lab.ship.hull}/></Aboard>
  <Sea/>
  <Aboard><Interior hull={lab.ship.hull}/></Aboard>
  if lab.stance is some(stance) { <AtKeel><Submerged stance={stance}/></AtKeel> }
  <Aboard><Contents/></Aboard>
  <path class="waterline" d="M -2000 0 H 2000"/>
  if lab.stance is some(stance) and lab.curve is some(curve) {
    <AtKeel>
      <Trail curve={curve} heel={stance.heel}/>
      <Forces stance={stance} top={@top} bottom={@top + camera.height}/>
    </AtKeel>
  } else {
    <Bubbles/>
  }
  <Aboard><Handles on.press={@pressed_handle = value}/></Aboard>
  if lab.stance is some(stance) { <AtKeel><Centers stance={stance}/></AtKeel> }
}

view Contents() {
  if lab.ship.tank is some(tank) {
    <Water tank={tank} hull={lab.ship.hull} heel={lab.heel + lab.roll.slop}/>
  }
  <Ballast ship={lab.ship}/>
  <Plating hull={lab.ship.hull}/>
  <Cargo ship={lab.ship}/>
  if lab.vents is some(vents) {
    for side in Side.all key side {
      <Vent vents={vents} hull={lab.ship.hull} side={side} maybe_stance={lab.stance}/>
    }
  }
  if lab.open_question is some(question) { <Plan question={question}/> }
}

view AtKeel(children: view()) { <g transform="translate({pair(@keel)})">children()</g> }

view Aboard(children: view()) {
  <g class="aboard" transform="translate({pair(@keel)}) rotate({lab.heel.to_fixed(2)})">
    children()
  </g>
}

view Verdict() {
  live force = lab.stance?.turning_force() else 0

  <div class="verdict {lab.stance?.verdict().name else "sinking"}">
    <strong id="verdict">
      {wording.verdict(lab.stance)}
      if @force > 0 { <Icon name={icons.rotate_cw} class="clockwise"/> }
      if @force < 0 { <Icon name={icons.rotate_ccw} class="counterclockwise"/> }
    </strong>
    <span id="reason">{wording.reason(lab.stance, lab.curve)}</span>
    if lab.is_flooding {
      <b id="warning">"A vent is under water. A real ship would be flooding."</b>
    }
  </div>
}
