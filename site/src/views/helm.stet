// The controls that heel the ship without dragging it.
import ../lab
import ../lesson/wording

pub view Helm() {
  live is_sinking = lab.stance is none

  <div class="helm">
    <label for="heel">"Heel"</label>
    <input
      id="heel"
      type="range"
      min="-180"
      max="180"
      aria-valuetext={wording.heel(lab.heel)}
      disabled={@is_sinking}
      value={lab.heel.round().to_int_clamped(-180, 180)}
      on.input={lab.hold_at(F64(value))}
    />
    <span id="heel-reading">{wording.heel(lab.heel)}</span>
    <button class="small" disabled={lab.roll.motion is not :held} on.click={lab.let_go()}>
      "Let go"
    </button>
    <button class="small" disabled={lab.heel.abs() < 0.5} on.click={lab.stand_upright()}>
      "Stand upright"
    </button>
  </div>
}
