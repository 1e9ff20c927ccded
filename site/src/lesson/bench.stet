// One passage's experiment: its ship, and what the reader has done with it.
import ../physics/curve { Degrees, curve_of, outlook_of }
import ../physics/geometry { Point, wrapped }
import ../physics/roll { Roll, Seconds }
import ../physics/ship { Ship }
import ../physics/tank { Tank }
import ../physics/vents { Vents }
import ./drag { Drag, Turn }
import ./passage { Passage }
import ./question { Answer, Question, limit_of }
import ./setting { Setting }

pub type Bench {
  pub readonly passage: Passage,
  pub readonly ship: Ship,
  pub readonly vents: Vents?,
  // The tank that will be fitted next. It's no part of the ship, so it counts for nothing.
  tank_ashore: Tank = Tank {},
  pub readonly roll: Roll,
  pub readonly drag: Drag? = none,
  // The curve is drawn only as far as the ship has been heeled.
  pub readonly traced: Degrees,
  pub readonly guess: Degrees,
  pub readonly answer: Answer? = none,
}
  // Until a question is answered, the ship on the page is the one that it asks about.
  claim if @answer is none and @passage.question() is some(question) { @ship == question.before }
  claim if @answer is some(given) { given.guess == @guess }

pub fn Bench.new(passage: Passage) -> Bench {
  traced = if passage.hides_untraced_curve() { 0 } else { 180 }

  // The guess starts at "no change".
  guess = passage.question().map(question => limit_of(question.before)) else 0
  Bench {
    passage,
    ship: passage.first_ship(),
    vents: passage.first_vents(),
    roll: Roll(),
    traced,
    guess,
  }
}

pub fn Bench.open_question(self) -> Question? {
  if @answer is none { @passage.question() } else { none }
}

// The ship can't be changed while there's a question about it, which would give the answer away.
fn Bench.is_locked(self) -> Bool { @open_question() is not none }

pub fn Bench.settings(self) -> List<Setting> {
  if @is_locked() { [] } else { @passage.settings() }
}

pub fn Bench.set_guess(edit self, degrees: Int) {
  if @answer is none { @guess = degrees.clamp(0, 180) }
}

pub fn Bench.try_guess(edit self) {
  // The answer is the limit of the ship that the reader then sees.
  claim if old @open_question() is some(question) {
    @ship == question.after
      and outlook_of(curve_of(@ship)).limit() is some(limit)
      and @answer == Answer { guess: old @guess, limit }
  }

  question = @open_question() else return
  @answer = Answer { guess: @guess, limit: limit_of(question.after) }
  @ship = question.after
  @stand_upright()
  @roll.haul_to(F64(@guess))
}

pub fn Bench.adjust(edit self, setting: Setting, value: Int) {
  // Moving the vents leaves the ship and its roll as they were, and all that's worked out from
  // them.
  claim if setting is :vent_height | :vent_inset {
    identical(self, Bench { ..old self, vents: @vents })
  }

  if not @settings().has(setting) { return }

  setting.adjust(edit @ship, edit @vents, value)
  if not setting.moves_vents() { @roll.disturb() }
}

pub fn Bench.set_frozen(edit self, is_frozen: Bool) {
  if @is_locked() or not @passage.has_freeze_switch() { return }

  if edit @ship.tank is some(tank) { tank.is_frozen = is_frozen }
  @roll.disturb()
}

pub fn Bench.set_has_tank(edit self, has_tank: Bool) {
  if @is_locked() or not @passage.has_tank_switch() { return }

  if @ship.tank is some(fitted) { @tank_ashore = fitted }
  @ship.tank = if has_tank { @tank_ashore } else { none }
  @roll.disturb()
}

pub fn Bench.hold_at(edit self, degrees: F64) {
  @roll.hold_at(degrees)
  @trace()
}

pub fn Bench.let_go(edit self) { @roll.let_go() }

pub fn Bench.stand_upright(edit self) {
  @drag = none
  @roll = Roll()
}

pub fn Bench.advance(edit self, seconds: Seconds) {
  @roll.advance(@ship, seconds)
  @trace()
}

fn Bench.trace(edit self) {
  @traced = max(@traced, @roll.heel.abs().round().to_int_clamped(0, 180))
}

// A second finger takes over from the first.
pub fn Bench.grab(edit self, take drag: Drag) {
  if @drag is some(earlier) { @release(copy earlier.pointer) }
  if drag.grip is :turning(_) { @hold_at(@roll.heel) }
  @drag = drag
}

pub fn Bench.drag_to(edit self, pointer: Int, point: Point) {
  drag = @drag else return
  if drag.pointer != pointer { return }

  match drag.grip {
    :turning(turn) => {
      wanted = @roll.heel + turn.spare + turn.angle_to(point)
      @hold_at(wanted)
      spare = wrapped(wanted - @roll.heel)
      @drag = Drag { pointer, grip: :turning(Turn { ..turn, last: point, spare }) }
    }
    :pulling(pull) => for (setting, value) in pull.settings_at(point) { @adjust(setting, value) }
  }
}

pub fn Bench.release(edit self, pointer: Int) {
  if @drag?.pointer != pointer { return }

  if @drag?.grip is some(:turning(_)) { @let_go() }
  @drag = none
}
