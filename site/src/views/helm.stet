// The controls that heel the ship without dragging it.
import ../lab
import ../lesson/wording

pub view Helm() {
  live is_sinking = lab.stance is none
  live is_held = lab.roll.motion is :held
  live has_capsized = not @is_held and lab.heel.abs() > 140.0

  <div class="helm">
    <label for="heel">"Heel"</label>
    <input
      id="heel"
      type="range"
      min="-180"
      max="180"
      aria-valuetext={wording.heel(lab.heel)}
      disabled={@is_sinking}
      value={lab.heel.round().to_int_clamped(-180, 180)}
      on.input={lab.hold_at(F64(value))}
    />
    <span id="heel-reading">{wording.heel(lab.heel)}</span>
    <Button
      is_enabled={@is_held}
      is_suggested={@is_held and not lab.is_dragging}
      on.press={lab.let_go()}
    >
      "Let go"
    </Button>
    <Button
      is_enabled={lab.heel.abs() >= 0.5}
      is_suggested={@has_capsized}
      on.press={lab.stand_upright()}
    >
      "Stand upright"
    </Button>
  </div>
}

// Pressing either button disables it, so it hands the keyboard's focus to the slider.
view Button(is_enabled: Bool, is_suggested: Bool, children: view(), on.press) {
  <button
    class="small"
    class.primary={is_suggested}
    disabled={not is_enabled}
    on.click={
      on.press()
      Window.focus("heel")
    }
  >
    children()
  </button>
}
