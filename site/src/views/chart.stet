// The curve of righting arms, with a dot for the ship as it is now.
import ../lab
import ../lesson/wording
import ../physics/stance { Stance }
import ./finger { finger_filter }
import ./outlook
import ./plot { across }

live scale = plot.scale_for(lab.arms + lab.earlier_arms)
live traced_arms = List.filled_by(min(lab.arms.size, lab.traced + 1), degrees => lab.arms[degrees])
live limit = lab.known_outlook?.limit()

live filter = finger_filter(on.accept: choose(value))

// The browser tells a slider's drag from a hover, but the chart has to do that for itself.
var pressed_pointer: Int? = none

fn offer_angle(event: PointerEvent) {
  if @pressed_pointer == event.id { @filter.offer(plot.angle_under(event)) }
}

fn choose(degrees: Int) {
  if lab.stance is none { return }

  if lab.open_question is none { lab.hold_at(F64(degrees)) } else { lab.set_guess(degrees) }
}

pub view Chart() {
  <div class="chart">
    <svg
      id="chart"
      role="img"
      aria-label="Righting arm against heel. {outlook.sentence}"
      on.pointerdown={
        if event.button == 0 { @pressed_pointer = event.id }
        @filter.pointer_down(event)
        offer_angle(event)
      }
      on.pointermove={
        @filter.pointer_move(event)
        offer_angle(event)
      }
      on.pointerup={
        @pressed_pointer = none
        @filter.pointer_up(event)
      }
      on.pointercancel={
        @pressed_pointer = none
        @filter.pointer_cancel()
      }
      on.touchstart={@filter.touch_start(event.handle)}
    >
      <Grid/>
      <Curve/>
      <Lines/>
      if lab.stance is some(stance) { <Dot stance={stance}/> }
      // The labels come last, so that nothing is drawn over them.
      <Labels/>
      <Flags/>
    </svg>
  </div>
}

view Grid() {
  for degrees in 0..=180 by 30 {
    x = across(F64(degrees))
    <line class="grid" x1={x} x2={x} y1="0" y2="100%"/>
  }
  for meters in @scale.ticks() {
    y = @scale.down(meters * 1000)
    <line class="grid" class.axis={meters == 0} x1="0" x2="100%" y1={y} y2={y}/>
  }
}

view Labels() {
  for degrees in 0..=180 by 30 {
    <text class="angle" x={across(F64(degrees))} y="100%" dy="17">"{degrees}°"</text>
  }
  for meters in @scale.ticks() {
    <text class="length" x="-7" y={@scale.down(meters * 1000)}>"{wording.whole(meters)} m"</text>
  }
  <text class="side righting" x="100%" dx="-6" y="14">"↑ rights it"</text>
  <text class="side capsizing" x="6" y="100%" dy="-6">"↓ capsizes it"</text>
  if not lab.earlier_arms.is_empty() {
    // It shares its line with the limit's flag, so it keeps to the other half.
    is_left = lab.outlook.limit() is some(degrees) and degrees > 90
    <text class="key" class.left={is_left} x={if is_left { "0" } else { "100%" }} y="-6">
      "- - - as it began"
    </text>
  }
  if lab.stance is none {
    <text class="notice" x="50%" y="40%">"A ship that sinks has no curve."</text>
  }
}

view Curve() {
  <svg viewBox={@scale.view_box()} preserveAspectRatio="none">
    if not lab.earlier_arms.is_empty() {
      <polyline id="earlier-curve" points={plot.line(lab.earlier_arms)}/>
    }
    if lab.flooding_angle is some(flooding) {
      <Stretch id="curve" arms={lab.arms[..=flooding]} from={0}/>
      <g class="faded"><Stretch id="flooded-curve" arms={lab.arms[flooding..]} from={flooding}/></g>
    } else if not @traced_arms.is_empty() {
      <Stretch id="curve" arms={@traced_arms} from={0}/>
    }
  </svg>
}

view Stretch(id: HtmlName, arms: [Int], from: Int) {
  <polygon class="area righting" points={plot.area(arms.map(arm => max(arm, 0)), from)}/>
  <polygon class="area capsizing" points={plot.area(arms.map(arm => min(arm, 0)), from)}/>
  <polyline id={id} class="stretch" points={plot.line(arms, from: from)}/>
}

view Lines() {
  if @limit is some(degrees) {
    x = across(F64(degrees))
    <line id="limit-line" x1={x} x2={x} y1="0" y2="100%"/>
  }
  if lab.flooding_angle is some(degrees) {
    // It stops short of the bottom, where it would often cross the words there.
    x = across(F64(degrees))
    <line id="flooding-line" x1={x} x2={x} y1="19" y2="100%" transform="translate(0 -19)"/>
  }
  if lab.passage.question() is not none {
    x = across(F64(lab.guess))
    <line id="guess-line" x1={x} x2={x} y1="0" y2="100%"/>
  }
}

view Flags() {
  if @limit is some(degrees) {
    <text class="flag limit" x={across(F64(degrees))} y="-5">"{degrees}°"</text>
  }
  if lab.flooding_angle is some(degrees) {
    // It has the guess's line of the chart, which no passage with vents uses.
    <text class="flag flood" x={across(F64(degrees))} dx="4" y="100%" dy="-22">
      "floods at {degrees}°"
    </text>
  }
  if lab.passage.question() is not none {
    <text
      class="flag guess"
      class.left={lab.guess < 30}
      class.right={lab.guess > 150}
      x={across(F64(lab.guess))}
      y="100%"
      dy="-22"
    >
      "your guess"
    </text>
  }
}

view Dot(stance: Stance) {
  live x = across(stance.heel.abs())
  live y = @scale.down(stance.righting_arm())

  <g class={stance.verdict().name}>
    <line class="arm" x1={@x} x2={@x} y1={@scale.down(0)} y2={@y}/>
    <circle id="dot" cx={@x} cy={@y} r="5.5"/>
  </g>
}
