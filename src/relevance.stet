// Finds what can still matter from a state, so that the search can forget the rest. Two routes that
// met a goal through different prerequisites then arrive at the same state.
//
// A fact is *needed* if it's a goal, or a relevant action's gate mentions it. An action is relevant
// if it makes a needed fact that's false now, or that a relevant action could make false. Any plan
// still works without its other actions, and taking a relevant one never makes more things matter.
import bitset { BitSet }
import ./puzzle { Puzzle }

pub type Relevance {
  puzzle: read Puzzle,
  pub readonly actions: BitSet = BitSet.new(),
  needed: BitSet = BitSet.new(),
  at_risk: BitSet = BitSet.new(),  // facts that are false, or that a relevant action makes false
  seen_gates: BitSet = BitSet.new(),
  to_make: List<Size> = [],  // facts that have just become both needed and at risk
}

pub fn Relevance.new(puzzle: Puzzle, state: [u64]) -> Relevance {
  var relevance = Relevance { puzzle }
  for goal in puzzle.goals { relevance.need(goal, state) }
  while relevance.to_make.pop() is some(fact) {
    for action in puzzle.facts[fact].makers {
      if relevance.actions.add(action) { relevance.follow(action, state) }
    }
  }

  relevance
}

// Resets each cell that no needed fact is about.
pub fn Relevance.forget_the_rest(self, edit state: [u64]) {
  for cell in @puzzle.cells {
    if cell.goal is none and not cell.facts.any(fact => @needed.has(fact)) {
      state[cell.slot.word] &= ~cell.slot.mask
    }
  }
}

fn Relevance.follow(edit self, number: Size, state: [u64]) {
  puzzle = @puzzle
  action = puzzle.actions[number]
  for gate in action.gates {
    if not @seen_gates.add(gate) { continue }
    puzzle.gates[gate].each_fact(fact => @need(fact, state))
  }

  for write in action.writes {
    for fact in puzzle.cells[write.cell].facts {
      if not puzzle.facts[fact].admits(write.bits) and @at_risk.add(fact) and @needed.has(fact) {
        @to_make.push(fact)
      }
    }
  }
}

fn Relevance.need(edit self, fact: Size, state: [u64]) {
  if not @needed.add(fact) { return }
  if not @puzzle.holds(fact, state) { @at_risk.add(fact) }
  if @at_risk.has(fact) { @to_make.push(fact) }
}
