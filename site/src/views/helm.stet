// The controls that heel the ship without dragging it.
import ../lab
import ../lesson/wording
import ./track { Track }

live is_sinking = lab.stance is none

// A disabled control can't hold the keyboard's focus. It goes to the slider, or if that's disabled
// too, to the helm itself.
fn hand_on_focus() {
  Window.focus(if @is_sinking { "helm" } else { "heel" })
}

fn is_focused(id: Str) -> Bool { not Window.find("#{id}:focus", "").is_empty() }

pub view Helm() {
  live is_held = lab.roll.motion is :held
  live is_heeled = lab.heel.abs() >= 0.5
  live has_capsized = not @is_held and lab.heel.abs() > 140.0

  // A control can be disabled without being pressed, as when the ship rolls upright by itself. This
  // runs before that's drawn, while the control still has the focus.
  task keep_focus {
    restart on @is_sinking, @is_held, @is_heeled

    is_losing_focus = (@is_sinking and is_focused("heel"))
      or (not @is_held and is_focused("let-go"))
      or (not @is_heeled and is_focused("stand-upright"))
    if is_losing_focus { hand_on_focus() }
  }

  <div id="helm" class="helm" role="group" aria-label="Helm" tabindex="-1">
    <label for="heel">"Heel"</label>
    <Track
      id="heel"
      class="track"
      min="-180"
      max="180"
      aria-valuetext={wording.heel(lab.heel)}
      disabled={@is_sinking}
      amount={lab.heel.round().to_int_clamped(-180, 180)}
      on.adjust={lab.hold_at(F64(value))}
    />
    <span id="heel-reading">{wording.heel(lab.heel)}</span>
    <Button
      id="let-go"
      is_enabled={@is_held}
      is_suggested={@is_held and not lab.is_dragging}
      on.press={lab.let_go()}
    >
      "Let go"
    </Button>
    <Button
      id="stand-upright"
      is_enabled={@is_heeled}
      is_suggested={@has_capsized}
      on.press={lab.stand_upright()}
    >
      "Stand upright"
    </Button>
  </div>
}

// Pressing either button disables it, so it hands on the focus.
view Button(id: HtmlName, is_enabled: Bool, is_suggested: Bool, children: view(), on.press) {
  <button
    id={id}
    class="small"
    class.primary={is_suggested}
    disabled={not is_enabled}
    on.click={
      on.press()
      hand_on_focus()
    }
  >
    children()
  </button>
}
