// The controls that change the ship.
import ../lab
import ../lesson/setting { Setting }
import ../lesson/wording

pub view Sliders() {
  <div class="sliders">
    for setting in lab.settings key setting {
      if setting.on(lab.ship) is some(amount) { <Slider setting={setting} amount={amount}/> }
    }
  </div>
}

pub view Summary() {
  <p id="outlook" role="status">{wording.outlook(lab.known_outlook, lab.stiffness)}</p>
}

view Slider(setting: Setting, amount: Int) {
  live reading = wording.amount(amount, setting.unit)

  <label for="set-{setting.name}">{setting.label}</label>
  <input
    id="set-{setting.name}"
    type="range"
    min={setting.least}
    max={setting.most}
    step={setting.step}
    aria-valuetext={@reading}
    value={amount}
    on.input={lab.adjust(setting, value)}
  />
  <span class="reading">{@reading}</span>
}

pub view TankSwitch() {
  <label>
    <input
      type="checkbox"
      role="switch"
      checked={lab.ship.tank is not none}
      on.change={lab.set_has_tank(checked)}
    />
    "Fit a tank"
  </label>
}

pub view FreezeSwitch() {
  if lab.ship.tank is some(tank) {
    <label>
      <input
        type="checkbox"
        role="switch"
        checked={tank.is_frozen}
        on.change={lab.set_frozen(checked)}
      />
      "Frozen"
    </label>
  }
}
