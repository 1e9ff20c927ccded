// The controls that change the ship.
import ../lab
import ../lesson/setting { Setting }
import ../lesson/wording
import ./track { Track }

pub view Sliders() {
  <div class="sliders">
    for setting in lab.settings key setting {
      if setting.on(lab.ship, lab.vents) is some(amount) {
        <Slider setting={setting} amount={amount}/>
        // Cargo has more values than its track has pixels, and two goals need one exactly.
        if setting == :cargo {
          <div class="steps">
            <CargoStep tonnes={-setting.step}/><CargoStep tonnes={setting.step}/>
          </div>
        }
      }
    }
  </div>
}

view Slider(setting: Setting, amount: Int) {
  live reading = wording.amount(amount, setting.unit)

  <label for="set-{setting.name}">{setting.label}</label>
  <Track
    id="set-{setting.name}"
    class="track"
    min={setting.least}
    max={setting.most}
    step={setting.step}
    aria-valuetext={@reading}
    amount={amount}
    on.adjust={lab.adjust(setting, value)}
  />
  <span class="reading">{@reading}</span>
}

// At the end of the range it only looks disabled, so that it keeps the keyboard's focus.
view CargoStep(tonnes: Int) {
  live label = "{if tonnes < 0 { "−" } else { "+" }}{wording.amount(tonnes.abs(), :tonnes)}"
  live wanted = (lab.ship.cargo + tonnes).clamp(Setting.cargo.least, Setting.cargo.most)
  live is_at_end = @wanted == lab.ship.cargo

  <button
    class="small"
    aria-label="{@label} of cargo"
    aria-disabled={@is_at_end}
    on.click={if not @is_at_end { lab.adjust(:cargo, @wanted) }}
  >
    {@label}
  </button>
}

pub view TankSwitch() {
  <label>
    <input
      type="checkbox"
      role="switch"
      checked={lab.ship.tank is not none}
      on.change={lab.set_has_tank(checked)}
    />
    "Fit a tank"
  </label>
}

pub view FreezeSwitch() {
  if lab.ship.tank is some(tank) {
    <label>
      <input
        type="checkbox"
        role="switch"
        checked={tank.is_frozen}
        on.change={lab.set_frozen(checked)}
      />
      "Frozen"
    </label>
  }
}
