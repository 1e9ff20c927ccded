// When a goal gets its tick, and how long it keeps it.
import ./lesson/goal { Goal }

// `met_now` is the open passage's goals that its ship meets at this moment.
pub helper goal_ticks(met_now: [Goal]) {
  // A goal stays ticked after the ship has changed again.
  var ticked = Set<Goal>()
  live lasting = met_now.filter(goal => goal.has_to_last())

  pub fn has(goal: Goal) -> Bool { @ticked.has(goal) }

  pub fn forget(goals: [Goal]) {
    for goal in goals { @ticked.swap_remove(goal) }
  }

  task tick_at_once {
    restart on met_now

    for goal in met_now {
      if not goal.has_to_last() { @ticked.add(goal) }
    }
  }

  // Any break starts the second again, and so does leaving the passage.
  task tick_after_a_second {
    run while not @lasting.is_empty()
    restart on @lasting

    await sleep(1s)
    for goal in @lasting { @ticked.add(goal) }
  }
}
