// The controls that change the ship.
import ../lab
import ../lesson/setting { Setting, Unit, VentSetting }
import ../lesson/wording
import ./track { Track }

pub view Sliders() {
  <div class="sliders">
    for setting in lab.settings key setting {
      if setting.on(lab.ship) is some(amount) {
        <Slider
          id="set-{setting.name}"
          label={setting.label}
          amount={amount}
          unit={setting.unit}
          min={setting.least}
          max={setting.most}
          step={setting.step}
          on.adjust={lab.adjust(setting, value)}
        />
        // Cargo has more values than its track has pixels, and two goals need one exactly.
        if setting == :cargo {
          <div class="steps">
            <CargoStep tonnes={-setting.step}/><CargoStep tonnes={setting.step}/>
          </div>
        }
      }
    }
    if lab.vents is some(vents) {
      for setting in VentSetting.all key setting {
        <Slider
          id="set-{setting.name}"
          label={setting.label}
          amount={setting.on(vents)}
          unit={:decimeters}
          min={setting.least}
          max={setting.most}
          on.adjust={lab.adjust_vents(setting, value)}
        />
      }
    }
  </div>
}

view Slider(
  id: HtmlName,
  label: Str,
  amount: Int,
  unit: Unit,
  min: Int,
  max: Int,
  step: Int = 1,
  on.adjust: Int,
) {
  live reading = wording.amount(amount, unit)

  <label for={id}>{label}</label>
  <Track
    id={id}
    class="track"
    min={min}
    max={max}
    step={step}
    aria-valuetext={@reading}
    amount={amount}
    on.adjust={on.adjust(value)}
  />
  <span class="reading">{@reading}</span>
}

// At the end of the range it only looks disabled, so that it keeps the keyboard's focus.
view CargoStep(tonnes: Int) {
  live label = "{if tonnes < 0 { "−" } else { "+" }}{wording.amount(tonnes.abs(), :tonnes)}"
  live wanted = (lab.ship.cargo + tonnes).clamp(Setting.cargo.least, Setting.cargo.most)
  live is_at_end = @wanted == lab.ship.cargo

  <button
    class="small"
    aria-label="{@label} of cargo"
    aria-disabled={@is_at_end}
    on.click={if not @is_at_end { lab.adjust(:cargo, @wanted) }}
  >
    {@label}
  </button>
}

pub view TankSwitch() {
  <label>
    <input
      type="checkbox"
      role="switch"
      checked={lab.ship.tank is not none}
      on.change={lab.set_has_tank(checked)}
    />
    "Fit a tank"
  </label>
}

pub view FreezeSwitch() {
  if lab.ship.tank is some(tank) {
    <label>
      <input
        type="checkbox"
        role="switch"
        checked={tank.is_frozen}
        on.change={lab.set_frozen(checked)}
      />
      "Frozen"
    </label>
  }
}
