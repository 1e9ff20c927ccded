import icons { Icon }
import ../lab

pub view Goals() {
  <ul class="goals" aria-label="Things to try" aria-live="polite">
    for goal in lab.goals key goal {
      is_done = lab.is_ticked(goal)
      <li class.done={is_done}>
        <Icon name={if is_done { icons.circle_check } else { icons.circle_dashed }}/>
        <span>
          if is_done { <span class="sr-only">"Done: "</span> }
          {goal.text}
        </span>
      </li>
    }
  </ul>
}
