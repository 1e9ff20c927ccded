import ../physics/stance { float }
import ./drag { Handle, Pull }

type Pointer = Int where 0 <= it <= 1
type Meters = Int where -30 <= it <= 30
type Value = Int where -200 <= it <= 3200

type Step =
  | adjust(Setting, Value)
  | freeze(Bool)
  | fit_tank(Bool)
  | guess(Value)
  | try_guess
  | hold(Value)
  | let_go
  | stand_upright
  | turn(Pointer)
  | pull(Pointer, Handle)
  | move(Pointer, Meters, Meters)
  | release(Pointer)
  | wait

fn Bench.take_step(edit self, step: Step) {
  match step {
    :adjust(setting, value) => @adjust(setting, value)
    :freeze(is_frozen) => @set_frozen(is_frozen)
    :fit_tank(has_tank) => @set_has_tank(has_tank)
    :guess(degrees) => @set_guess(degrees)
    :try_guess => @try_guess()
    :hold(degrees) => @hold_at(F64(degrees))
    :let_go => @let_go()
    :stand_upright => @stand_upright()
    :turn(pointer) => {
      @grab(Drag { pointer, grip: :turning(Turn { pivot: Point {}, last: Point { y: 5.0 } }) })
    }
    :pull(pointer, handle) => {
      pull = Pull { handle, start: Point {}, heel: @roll.heel, ship: @ship }
      @grab(Drag { pointer, grip: :pulling(pull) })
    }
    :move(pointer, x, y) => @drag_to(pointer, Point { x: F64(x), y: F64(y) })
    :release(pointer) => @release(pointer)
    :wait => for _ in 0..10 { @advance(0.05) }
  }
}

test "whatever is done, a question keeps its ship and then its answer" (
  passage: Passage,
  steps: List<Step>,
) {
  var bench = Bench(passage)
  for step in steps {
    earlier_answer = copy bench.answer
    bench.take_step(step)
    if bench.open_question() is some(question) { expect bench.ship == question.before }
    if earlier_answer is not none { expect bench.answer == earlier_answer }
    if bench.answer is some(answer) { expect answer.guess == bench.guess }
  }
}

test "whatever is done, a ship that's left alone comes to rest in balance" (steps: List<Step>) {
  var bench = Bench(:yard)
  for step in steps { bench.take_step(step) }
  for pointer in 0..=1 { bench.release(pointer) }
  if bench.roll.motion is :held { bench.let_go() }

  for _ in 0..12_000 {
    if bench.roll.is_still() { break }
    bench.advance(0.05)
  }

  expect bench.drag is none and bench.roll.is_still()
  expect (float(bench.ship, bench.roll.heel)?.gap else 0) == 0
}

test "whatever is done while a tank is out, it comes back as it was" (
  tank: Tank,
  steps: List<Step>,
) {
  var bench = Bench(:yard)
  bench.set_has_tank(true)
  bench.adjust(:fill, tank.percent_full)
  bench.adjust(:dividers, tank.dividers)
  bench.set_frozen(tank.is_frozen)
  bench.set_has_tank(false)
  for step in steps {
    if step != :fit_tank(true) { bench.take_step(step) }
    expect bench.ship.tank is none
  }

  bench.set_has_tank(true)
  expect bench.ship.tank == tank
}

test "only the Yard fits a tank, and only it and Tank freeze one" (passage: Passage) {
  var bench = Bench(passage)
  bench.try_guess()
  bench.set_has_tank(true)
  bench.set_frozen(true)
  expect (bench.ship.tank is not none) == (passage is :tank | :dividers | :yard)
  expect (bench.ship.tank?.is_frozen == true) == (passage is :tank | :yard)
}

test "a finger that takes a knob frees the ship from the finger that was holding it" {
  var bench = Bench(:shape)
  steps: List<Step> = [:turn(0), :move(0, 5, 5), :pull(1, :port_deck), :release(0), :release(1)]
  for step in steps { bench.take_step(step) }
  expect bench.roll.motion is :rolling(_)
}

test "a slow hand turns the ship as far as a quick one, and on past its keel" {
  var bench = Bench(:heel)
  bench.take_step(:turn(0))
  for tenths in 1..=2000 {
    bench.drag_to(0, Point { y: 5.0 }.turned(F64(tenths) / 10.0))
    expect wrapped(bench.roll.heel - F64(tenths) / 10.0).abs() < 0.501
  }

  expect bench.roll.heel == -160.0
}

test "every guess ends the way that its report says" {
  for passage in [Passage.cargo, Passage.tank, Passage.dividers] {
    for degrees in 0..=180 {
      var bench = Bench(passage)
      bench.set_guess(degrees)
      bench.try_guess()
      for _ in 0..600 { bench.advance(0.05) }

      report = bench.answer?.report() else panic("it was answered")
      heel = bench.roll.heel.abs()
      expect if report.ends_with("it comes back.") { heel < 1.0 } else { heel > 179.0 }
    }
  }
}
