// The experiments' state, and all that changes it. A view keeps only what a gesture needs while
// it's under way, such as the knob that was pressed.
import router
import ./lesson/bench { Bench }
import ./lesson/drag { Drag }
import ./lesson/goal { Goal }
import ./lesson/passage { Passage }
import ./lesson/question { Answer }
import ./lesson/setting { Setting }
import ./physics/curve { curve_of, outlook_of }
import ./physics/geometry { Point }
import ./physics/stance { capacity_of, float, metacentric_height }
import ./physics/survey { survey_of }
import ./ticks { goal_ticks }

// Each passage keeps its own experiment, so the reader can look back without losing anything.
var benches: List<Bench> = Passage.all.map(each_passage => Bench(each_passage))

pub live passage = Passage.from_name(router.query("passage") else "") else :heel
live index = Int(@passage)
live bench = @benches[@index]

pub live ship = @bench.ship
pub live vents = @bench.vents
pub live settings = @bench.settings()
pub live open_question = @bench.open_question()
pub live guess = @bench.guess
pub live answer = @bench.answer
pub live capacity = capacity_of(@ship.hull)
pub live stiffness = metacentric_height(@ship)
pub live roll = @bench.roll
pub live heel = @roll.heel
pub live is_dragging = @bench.drag is not none
pub live stance = float(@ship, @heel)

pub live is_flooding =
  @vents is some(fitted) and @stance is some(stance) and fitted.are_flooding(@ship.hull, stance)

pub live curve = curve_of(@ship)
pub live arms = @curve?.arms() else []
pub live traced = @bench.traced
pub live outlook = outlook_of(@curve)

// This is none until the reader has traced the curve to its end, or to where the ship stops
// recovering.
pub live known_outlook = if @traced < 180 and @outlook.still_recovers_at(@traced) {
  none
} else {
  some(@outlook)
}

// This is none if the ship sinks, or has no vents.
pub live survey = if @vents is some(fitted) { survey_of(@ship, fitted, @curve) } else { none }
pub live flooding_angle = @survey?.flooding_angle

// The curve that the passage began with, to compare with once the ship has changed.
live first_ship = @passage.first_ship()
live first_arms = curve_of(@first_ship)?.arms() else []
pub live earlier_arms = if @ship == @first_ship { [] } else { @first_arms }

pub live goals = Goal.all.filter(goal => goal.passage == @passage)
live goals_met_now = @goals.filter(goal => goal.is_met(@ship, @known_outlook, @survey))
live ticks = goal_ticks(@goals_met_now)

pub fn is_ticked(goal: Goal) -> Bool { @ticks.has(goal) }
pub fn answer_in(asked: Passage) -> Answer? { @benches[Int(asked)].answer }

pub fn is_finished(asked: Passage) -> Bool {
  if asked.question() is not none { return answer_in(asked) is not none }
  Goal.all.all(goal => goal.passage != asked or is_ticked(goal))
}

pub fn open(chosen: Passage) {
  if chosen != @passage { router.push("?passage={chosen.name}") }
}

pub fn start_over() {
  @benches[@index] = Bench(@passage)
  @ticks.forget(@goals)
}

pub fn adjust(setting: Setting, value: Int) { @benches[@index].adjust(setting, value) }

pub fn set_frozen(is_frozen: Bool) { @benches[@index].set_frozen(is_frozen) }
pub fn set_has_tank(has_tank: Bool) { @benches[@index].set_has_tank(has_tank) }
pub fn set_guess(degrees: Int) { @benches[@index].set_guess(degrees) }
pub fn try_guess() { @benches[@index].try_guess() }
pub fn hold_at(degrees: F64) { @benches[@index].hold_at(degrees) }
pub fn let_go() { @benches[@index].let_go() }
pub fn stand_upright() { @benches[@index].stand_upright() }
pub fn grab(take drag: Drag) { @benches[@index].grab(drag) }
pub fn drag_to(pointer: Int, point: Point) { @benches[@index].drag_to(pointer, point) }

// The passage may have changed since the drag began.
pub fn release(pointer: Int) {
  for edit each_bench in @benches { each_bench.release(pointer) }
}

task keep_moving {
  run while not @roll.is_still()

  var last_frame = await Window.next_frame()
  loop {
    now = await Window.next_frame()

    // A hidden tab gets no frames, so a long gap counts as a short one.
    @benches[@index].advance(((now - last_frame) / 1000.0).clamp(0.0, 0.05))
    last_frame = now
  }
}
