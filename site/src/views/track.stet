// The browser's slider, which moves as soon as a finger lands, made to wait as the chart does.
import browser
import ../lesson/touch { Touch }

// A touch can't be canceled if it lands while the page is still gliding on from a swipe.
pub fn is_page_gliding(touch_start: EventHandle) -> Bool {
  browser.event_of(touch_start)?.cancelable == false
}

pub view Track(amount: Int, on.adjust: Int, ...input) {
  var touch = Touch.free

  <input
    ...
    type="range"
    value={amount}
    on.input={if @touch.admit(value) { on.adjust(value) }}
    on.pointerdown={@touch.press(event)}
    on.touchstart={@touch.land(is_page_gliding(event.handle))}
    on.pointermove={@touch.move(event)}
    on.pointerup={if @touch.lift(event) is some(tapped) { on.adjust(tapped) }}
    // The slider can go on following a finger that's scrolling, so this lasts until the touch ends.
    on.pointercancel={@touch = :scrolling}
    on.touchend={@touch = :free}
    on.touchcancel={@touch = :free}
  />
}
