// Chooses which actions to try next, so that edits whose order can't matter are tried in only one
// order. This is a *stubborn set*, from the literature on planning.
//
// The set starts with the actions that can meet one unmet goal. For each member that's hidden, it
// gains the actions that could begin to reveal it. For each that's available, it gains those that
// it would hide, or whose writes it would disagree with. Any plan then has a first action from the
// set, which is available now and can be moved to the front, so no shortest plan is lost.
import bitset { BitSet }
import ./puzzle { Puzzle, Write }
import ./relevance { Relevance }

// Returns the actions to try, in order, given those that can meet one unmet goal.
pub fn next_actions(puzzle: Puzzle, state: [u64], openers: [Size]) -> List<Size> {
  var pending = copy openers, members = BitSet.new(), chosen = List<Size>()
  var seen_gates = BitSet.new(), seen_writes = Set<(Size, u64)>()

  // The gates of any other action may read cells that the state has forgotten.
  relevant = Relevance.new(puzzle, state).actions()
  while pending.pop() is some(number) {
    if not relevant.has(number) or not members.add(number) { continue }
    action = puzzle.actions[number]
    if puzzle.closed_gate(action, state) is some(gate) {
      if seen_gates.add(gate) { puzzle.add_openers(puzzle.gates[gate], state, edit pending) }
      continue
    }

    if action.would_change(state) { chosen.push(number) }
    for write in action.writes {
      if seen_writes.add((write.cell, write.bits)) {
        add_disturbed(puzzle, state, write, edit pending)
      }
    }
  }

  chosen.sorted()
}

fn add_disturbed(puzzle: Puzzle, state: [u64], write: Write, edit actions: List<Size>) {
  cell = puzzle.cells[write.cell]
  for (action, bits) in cell.writers {
    if bits != write.bits { actions.push(action) }
  }

  for number in cell.facts {
    fact = puzzle.facts[number]
    if puzzle.holds(number, state) and not fact.admits(write.bits) { actions.extend(fact.users) }
  }
}

// Returns the requested edits that are best made as soon as they're available: each is the only way
// to write its cells, and can't hide a question or undo an answer. Most of a real profile is these.
// They're in the menus' order.
pub fn harmless_actions(puzzle: Puzzle) -> List<Size> {
  var harmless = List<Size>()
  for number, action in puzzle.actions {
    is_harmless = action.writes.all(write => {
      cell = puzzle.cells[write.cell]
      cell.writers.size == 1 and cell.facts.all(fact => puzzle.facts[fact].admits(write.bits))
    })

    if is_harmless and not action.is_extra { harmless.push(number) }
  }

  harmless.sorted_by(number => puzzle.actions[number].answer.question)
}
