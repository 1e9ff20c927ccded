// The numbers that sum up the curve.
import ../lab
import ../lesson/wording

pub view Figures() {
  live arm = lab.stance.map(stance => wording.arm(stance.righting_arm())) else wording.blank
  live stiffness = lab.stiffness.map(wording.meters) else wording.blank

  <dl class="figures">
    <Figure name="Righting arm" term="GZ">{@arm}</Figure>
    <Figure name="Strongest">{wording.peak(lab.arms, lab.traced)}</Figure>
    <Figure name="Stops recovering">{wording.limit(lab.known_outlook)}</Figure>
    <Figure name="Stiffness" term="GM">{@stiffness}</Figure>
    if lab.vents is not none { <Flooding/> }
  </dl>
}

view Flooding() {
  live draft = lab.survey.map(found => wording.centimeters(found.draft))
  live freeboard = lab.survey.map(found => wording.centimeters(found.freeboard))
  live deck_edge = lab.survey.map(found => "at {found.deck_edge_angle}°")
  live flooding = lab.flooding_angle.map(degrees => "{degrees}°")

  <Figure name="Draft">{@draft else wording.blank}</Figure>
  <Figure name="Freeboard">{@freeboard else wording.blank}</Figure>
  <Figure name="Deck edge under">{@deck_edge else wording.blank}</Figure>
  <Figure name="Flooding angle">{@flooding else wording.blank}</Figure>
}

view Figure(name: Str, term: Str? = none, children: view()) {
  <div>
    <dt>
      {name}
      if term is some(letters) { <span>" ({letters})"</span> }
    </dt>
    <dd>children()</dd>
  </div>
}
