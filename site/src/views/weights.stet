// The ship's weights, set against the most that its hull can displace.
import ../lab
import ../lesson/wording { tonnes }
import ../physics/sheet { lines_of }

pub view Weights() {
  live weight = lab.ship.weight()
  live lines = lines_of(lab.ship)

  <div class="weights">
    <div class="bar" aria-hidden="true">
      <div class="pieces" style.width="{share_of_bar(@weight)}%">
        for line in @lines key line.label() {
          share = 100.0 * F64(line.tonnes) / F64(@weight)
          <span class="part-{line.part.name}" style.width="{share}%"></span>
        }
      </div>
      <span class="capacity" style.width="{share_of_bar(lab.capacity)}%"></span>
    </div>
    <dl id="items">
      for line in @lines key line.label() {
        <div>
          <dt><span class="swatch part-{line.part.name}"></span>{line.label()}</dt>
          <dd>{tonnes(line.tonnes)}</dd>
        </div>
      }
      <div class="total"><dt>"Weight"</dt><dd>{tonnes(@weight)}</dd></div>
    </dl>
    <dl id="displacement">
      <div><dt>"Whole hull"</dt><dd>{tonnes(lab.capacity)}</dd></div>
      if lab.stance is some(stance) {
        <div><dt>"In reserve"</dt><dd>{tonnes(lab.capacity - stance.displaced)}</dd></div>
        <div class="total"><dt>"Displaced"</dt><dd>{tonnes(stance.displaced)}</dd></div>
      } else {
        <div class="total over">
          <dt>"Sinks"</dt><dd>{wording.overload(@weight - lab.capacity)}</dd>
        </div>
      }
    </dl>
  </div>
}

fn share_of_bar(weight: Int) -> F64 {
  100.0 * F64(weight) / F64(max(lab.ship.weight(), lab.capacity))
}
