// The browser's slider, which moves as soon as a finger lands, made to wait as the chart does.
import ./finger { finger_filter }

pub view Track(amount: Int, on.adjust: Int, ...input) {
  live filter = finger_filter(on.accept: on.adjust(value))

  <input
    ...
    type="range"
    value={amount}
    on.input={@filter.offer(value)}
    on.pointerdown={@filter.pointer_down(event)}
    on.pointermove={@filter.pointer_move(event)}
    on.pointerup={@filter.pointer_up(event)}
    on.pointercancel={@filter.pointer_cancel()}
    on.touchstart={@filter.touch_start(event.handle)}
    // Unlike the chart, a slider takes values from the keys, so it has to be freed after a scroll.
    // That waits for the touch to end, since a slider can go on following a finger that's
    // scrolling.
    on.touchend={@filter.touch_end()}
    on.touchcancel={@filter.touch_end()}
  />
}
