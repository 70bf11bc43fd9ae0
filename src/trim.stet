// Removes the detours from a plan that was found in a hurry.
import ./puzzle { Puzzle }

// Returns a part of the plan that still meets the goals, and wouldn't without any one edit that's
// extra or changes nothing.
pub fn trim(puzzle: Puzzle, take plan: List<Size>) -> List<Size> {
  loop {
    size_before = plan.size
    var at = 0, state = copy puzzle.start
    while at < plan.size {
      action = puzzle.actions[plan[at]]
      may_be_spare = action.is_extra or not puzzle.would_change_block(action, state)
      if may_be_spare and without(puzzle, plan, at) is some(shorter) {
        plan = shorter
      } else {
        action.apply(edit state)
        at += 1
      }
    }

    if plan.size == size_before { return plan }
  }
}

// Leaves out one action, and then any that's hidden or changes nothing. Returns none if what's left
// misses a goal.
fn without(puzzle: Puzzle, plan: [Size], skipped: Int) -> List<Size>? {
  var state = copy puzzle.start, kept = List<Size>()
  for at, number in plan {
    action = puzzle.actions[number]
    if at != skipped and action.would_change(state) and puzzle.closed_gate(action, state) is none {
      action.apply(edit state)
      kept.push(number)
    }
  }

  if puzzle.first_unmet_goal(state) is none { kept } else { none }
}
