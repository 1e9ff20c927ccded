// The ship in the sea, with the verdict on it.
import ../lab
import ../lesson/wording
import ./backdrop { Sea, Sky }
import ./camera { pair }
import ./forces { Forces, Submerged }
import ./vessel { Cargo, Interior, Plating, Wheelhouse }

live keel = camera.keel_position(lab.ship, lab.heel, lab.stance)

pub view Scene() {
  <div class="scene">
    <svg
      id="scene"
      viewBox="{-camera.width / 2.0} {-camera.sky_height} {camera.width} {camera.height}"
      role="img"
      aria-label="The ship’s cross section, at a heel of {wording.heel(lab.heel)}"
    >
      <Sky/>
      <Aboard><Wheelhouse hull={lab.ship.hull}/></Aboard>
      <Sea/>
      <Aboard><Interior hull={lab.ship.hull}/></Aboard>
      if lab.stance is some(stance) { <AtKeel><Submerged stance={stance}/></AtKeel> }
      <Aboard>
        <Plating hull={lab.ship.hull}/>
        <Cargo ship={lab.ship}/>
      </Aboard>
      <path class="waterline" d="M -2000 0 H 2000"/>
      if lab.stance is some(stance) { <AtKeel><Forces stance={stance}/></AtKeel> }
    </svg>
    <Verdict/>
  </div>
}

view AtKeel(children: view()) { <g transform="translate({pair(@keel)})">children()</g> }

view Aboard(children: view()) {
  <g class="aboard" transform="translate({pair(@keel)}) rotate({lab.heel.to_fixed(2)})">
    children()
  </g>
}

view Verdict() {
  <div class="verdict {lab.stance?.verdict().name else "sinking"}">
    <strong id="verdict">{wording.verdict(lab.stance)}</strong>
    <span id="reason">{wording.reason(lab.stance)}</span>
  </div>
}
