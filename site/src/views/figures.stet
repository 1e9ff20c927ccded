// The numbers that sum up the curve.
import ../lab
import ../lesson/wording

pub view Figures() {
  live arm = lab.stance.map(stance => wording.arm(stance.righting_arm())) else wording.blank
  live stiffness = lab.stiffness.map(wording.meters) else wording.blank

  <dl class="figures">
    <Figure name="Righting arm" term="GZ">{@arm}</Figure>
    <Figure name="Strongest">{wording.peak(lab.arms, lab.traced)}</Figure>
    <Figure name="Stops recovering">{wording.limit(lab.known_outlook)}</Figure>
    <Figure name="Stiffness" term="GM">{@stiffness}</Figure>
  </dl>
}

view Figure(name: Str, term: Str? = none, children: view()) {
  <div>
    <dt>
      {name}
      if term is some(letters) { <span>" ({letters})"</span> }
    </dt>
    <dd>children()</dd>
  </div>
}
