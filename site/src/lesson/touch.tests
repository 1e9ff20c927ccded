fn finger_at(x: F64, y: F64, id: Int = 1) -> PointerEvent {
  PointerEvent { client_x: x, client_y: y, touch: true, id }
}

// A finger lands at (100, 100), and asks for 7.
fn landed() -> Touch {
  var touch = Touch.free
  touch.press(finger_at(100.0, 100.0))
  expect not touch.admit(7)
  touch
}

test "a tap gives its value as the finger lifts, though it wavers" {
  var touch = landed()
  touch.move(finger_at(104.0, 109.0))
  expect not touch.admit(8)
  expect touch.lift(finger_at(104.0, 109.0)) == 8 and touch is :free
}

test "a drag that starts sideways goes on, wherever it turns" {
  var touch = landed()
  touch.move(finger_at(each(74.0, 126.0), 110.0))
  expect touch.admit(8)
  touch.move(finger_at(100.0, 300.0))
  expect touch.admit(9) and touch.lift(finger_at(100.0, 300.0)) is none
}

test "a swipe that starts up or down gives nothing, even at 45° or if it comes back" {
  var touch = landed()
  touch.move(finger_at(each(100.0, 116.0), each(84.0, 116.0)))
  touch.move(finger_at(300.0, 100.0))
  touch.move(finger_at(100.0, 100.0))
  expect not touch.admit(8) and touch.lift(finger_at(100.0, 100.0)) is none
}

test "nor does one that sets off at a slant, and straightens up" {
  var touch = landed()
  touch.move(finger_at(117.0, 86.0))
  expect not touch.admit(8)
  touch.move(finger_at(119.0, 80.0))
  expect touch.lift(finger_at(119.0, 80.0)) is none
}

test "a finger that stops a gliding page is no tap, but it can go on to drag" {
  var stopping = landed(), dragging = landed()
  stopping.land(true)
  expect stopping.lift(finger_at(100.0, 100.0)) is none
  dragging.land(true)
  dragging.move(finger_at(130.0, 100.0))
  expect dragging.admit(8)
}

test "a finger that the browser takes over gives nothing more, until its touch has ended" {
  var touch = landed()
  touch.cancel()
  expect not touch.admit(8)
  touch.end()
  expect touch.admit(9)
}

test "another finger decides nothing" {
  var touch = landed()
  touch.move(finger_at(300.0, 100.0, id: 2))
  expect touch.lift(finger_at(300.0, 100.0, id: 2)) is none and not touch.admit(8)
}

test "a mouse isn't kept waiting, but a pen is" {
  var touch = Touch.scrolling
  touch.press(PointerEvent {})
  expect touch.admit(7)
  touch.press(PointerEvent { pen: true })
  expect not touch.admit(7)
}
