// Holds a control to the finger's rule, which is in lesson/touch.stet.
import browser
import ../lesson/touch { Touch }

// The control passes on its events, and offers each value that it would take at once. Those that
// the rule lets through come back by `on.accept`.
pub helper finger_filter(on.accept: Int) {
  var touch = Touch.free

  pub fn offer(value: Int) {
    if @touch.admit(value) { on.accept(value) }
  }

  pub fn pointer_down(event: PointerEvent) { @touch.press(event) }
  pub fn pointer_move(event: PointerEvent) { @touch.move(event) }

  pub fn pointer_up(event: PointerEvent) {
    if @touch.lift(event) is some(tapped) { on.accept(tapped) }
  }

  pub fn pointer_cancel() { @touch.cancel() }
  pub fn touch_start(handle: EventHandle) { @touch.land(is_page_gliding(handle)) }

  // Only a control that takes values without a press needs this, since a press starts afresh.
  pub fn touch_end() { @touch.end() }
}

// A touch can't be canceled if it lands while the page is still gliding on from a swipe.
fn is_page_gliding(touch_start: EventHandle) -> Bool {
  browser.event_of(touch_start)?.cancelable == false
}
