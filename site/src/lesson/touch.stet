// Tells a finger that's setting a value from one that's scrolling the page. Both begin alike, so
// whatever a finger asks for is held back until it has shown which it is.

// A browser decides whether to scroll within about 15 pixels. Waiting longer than it does means
// that a swipe is never taken for a drag here, only to scroll after all.
const slack = 16.0

// `held_back` is the last value that the finger has asked for.
data Landing { pointer: Int, x: F64, y: F64, held_back: Int? = none, stops_glide: Bool = false }

// A control is free for the keys, for a mouse, and for a finger that's being dragged sideways.
pub type Touch = free | undecided(Landing) | scrolling

pub fn Touch.press(edit self, event: PointerEvent) {
  claim (self is :free) == not (event.touch or event.pen)

  landing = Landing { pointer: event.id, x: event.client_x, y: event.client_y }
  self = if event.touch or event.pen { :undecided(landing) } else { :free }
}

// A finger's landing is reported just after its press. One that joins a scroll has no press.
pub fn Touch.land(edit self, is_page_gliding: Bool) {
  claim self is not :free

  if edit self is :undecided(landing) {
    landing.stops_glide = is_page_gliding
  } else {
    self = :scrolling
  }
}

pub fn Touch.move(edit self, event: PointerEvent) {
  // A scroll stays a scroll, wherever the finger goes next.
  claim if old self is not :undecided(_) { identical(self, old self) }

  // A finger that has gone at least as far up or down as sideways isn't taken for a drag.
  claim if old self is :undecided(start)
      and (event.client_y - start.y).abs() >= (event.client_x - start.x).abs() {
    self is not :free
  }

  :undecided(landing) = self else return
  if landing.pointer != event.id { return }

  // A slanting finger stays undecided until it's plainly going sideways.
  (across, down) = ((event.client_x - landing.x).abs(), (event.client_y - landing.y).abs())
  if down >= max(across, slack) {
    self = :scrolling
  } else if across >= down + slack {
    self = :free
  }
}

// Returns whether the control may take this value now.
pub fn Touch.admit(edit self, value: Int) -> Bool {
  claim result == (old self is :free) and result == (self is :free)
  claim if old self is :scrolling { self is :scrolling }

  if edit self is :undecided(landing) { landing.held_back = value }
  self is :free
}

// Returns the value to take, if this was a tap.
pub fn Touch.lift(edit self, event: PointerEvent) -> Int? {
  claim if old self is not :undecided(_) { result is none }

  if self is :undecided(landing) and landing.pointer != event.id { return none }
  :undecided(tap) = replace(edit self, :free) else return none
  if tap.stops_glide { none } else { tap.held_back }
}

// The browser has taken the finger over, to scroll with it.
pub fn Touch.cancel(edit self) {
  claim self is :scrolling

  self = :scrolling
}

// The finger has left the screen.
pub fn Touch.end(edit self) {
  claim self is :free

  self = :free
}
