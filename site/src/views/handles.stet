// The knobs for reshaping the ship. Each has a slider too, so screen readers can skip them.
import ../lab
import ../lesson/drag { Handle }
import ./camera { in_units, pair }

pub view Handles(on.press: Handle) {
  for handle in Handle.all key handle {
    if not lab.settings.has(handle.upward) { continue }
    <g
      id="knob-{handle.name}"
      class="knob"
      aria-hidden="true"
      transform="translate({pair(in_units(handle.position(lab.ship)))})"
      on.pointerdown={on.press(handle)}
    >
      <circle class="reach" r="18"/>
      <circle class="face" r="8"/>
      <path d="M 0 -6.3 l 2.3 3 h -4.6 Z M 0 6.3 l 2.3 -3 h -4.6 Z"/>
      if handle.outward is not none {
        <path d="M -6.3 0 l 3 2.3 v -4.6 Z M 6.3 0 l -3 2.3 v -4.6 Z"/>
      }
    </g>
  }
}
