// The ship's weights, set against the most that its hull can displace.
import ../lab
import ../lesson/wording { tonnes }

pub view Weights() {
  live weight = lab.ship.weight()

  <div class="weights">
    <div class="bar" aria-hidden="true">
      for item in lab.ship.items() {
        <span class="part-{item.part.name}" style.width="{share_of_bar(item.tonnes)}%"></span>
      }
      <span class="capacity" style.width="{share_of_bar(lab.capacity)}%"></span>
    </div>
    <dl id="items">
      for item in lab.ship.items() {
        <div>
          <dt><span class="swatch part-{item.part.name}"></span>{item.part.label}</dt>
          <dd>{tonnes(item.tonnes)}</dd>
        </div>
      }
      <div class="total"><dt>"Weight"</dt><dd>{tonnes(@weight)}</dd></div>
    </dl>
    <dl id="displacement">
      <div><dt>"Whole hull"</dt><dd>{tonnes(lab.capacity)}</dd></div>
      if lab.stance is some(stance) {
        <div><dt>"In reserve"</dt><dd>{tonnes(lab.capacity - stance.displaced)}</dd></div>
        <div class="total"><dt>"Displaced"</dt><dd>{tonnes(stance.displaced)}</dd></div>
      } else {
        <div class="total over">
          <dt>"Sinks"</dt><dd>{wording.overload(@weight - lab.capacity)}</dd>
        </div>
      }
    </dl>
  </div>
}

fn share_of_bar(weight: Int) -> F64 {
  100.0 * F64(weight) / F64(max(lab.ship.weight(), lab.capacity))
}
