// Works out a cost that the rest of any plan must reach, to steer the search.
//
// It looks for *landmarks*: groups of actions of which every plan has to take one. If a landmark's
// actions are all behind the same closed gate, or all undo the same goal, that leads to another. A
// chain of needs has one for each of its links. Only landmarks with no action in common are added
// up, so the cost is never too high.
import bitset { BitSet }
import ./cells { Formula }
import ./puzzle { Cost, Puzzle }

// `landmarks` counts even those that have an action in common. So it can overstate the edits that
// are left, but it shows progress where `cost` stands still, as it does on a word of flags.
pub data Estimate { cost: Cost = Cost {}, landmarks: Int = 0 }

type Tally {
  puzzle: read Puzzle,
  state: [u64],
  total: Estimate = Estimate {},
  is_dead_end: Bool = false,
  counted_actions: BitSet = BitSet.new(),
  seen_gates: BitSet = BitSet.new(),
  followed_gates: BitSet = BitSet.new(),
  followed_terms: BitSet = BitSet.new(),
  seen_facts: BitSet = BitSet.new(),
  gates_to_open: List<Size> = [],
  facts_to_make: List<Size> = [],
}

// Returns none if there's plainly no plan from this state.
pub fn remaining(puzzle: Puzzle, state: [u64]) -> Estimate? {
  var tally = Tally { puzzle, state }
  for goal in puzzle.goals {
    if not puzzle.holds(goal, state) { tally.must_make(goal) }
  }

  is_met = puzzle.terms.evaluate(fact => puzzle.holds(fact, state))
  var unmet_forks = puzzle.unsettled_forks(state).filter(fork => not is_met[fork.root])
  while not tally.is_dead_end {
    if tally.facts_to_make.pop() is some(fact) {
      tally.add_landmark(puzzle.facts[fact].makers)
    } else if tally.gates_to_open.pop() is some(gate) {
      tally.must_meet(puzzle.gates[gate])
    } else {
      fork = unmet_forks.pop() else return tally.total
      tally.must_meet_fork(fork.root, is_met)
    }
  }

  none
}

fn Tally.must_make(edit self, fact: Size) {
  if @seen_facts.add(fact) { @facts_to_make.push(fact) }
}

fn Tally.must_meet(edit self, formula: Formula) {
  if @puzzle.is_met(formula, @state) { return }
  match formula {
    :fact(fact) => @must_make(fact)
    :all_of(parts) => for part in parts { @must_meet(part) }
    :any_of(_) => {
      var openers = List<Size>()
      @puzzle.add_openers(formula, @state, edit openers)
      @add_landmark(openers)
    }
  }
}

// The makers of each layer's facts are a landmark, but closed gates are followed only from the
// first. A need also hides its question, so that already leads down past the deeper layers, and
// through `when` links too. Each gate is followed once, so starting from those would cut it short.
fn Tally.must_meet_fork(edit self, root: Size, is_met: [Bool]) {
  puzzle = @puzzle
  layers = puzzle.terms.missing_layers(root, is_met, edit @followed_terms)
  for facts in layers[1..] { @add_landmark(puzzle.makers_of(facts)) }
  @add_landmark_and_revealers(puzzle.makers_of(layers[0]))
}

// If all of these openers are hidden, those that could reveal any of them are a landmark too.
// Whichever is taken first can't be revealed by another of them, so they're left out of it.
fn Tally.add_landmark_and_revealers(edit self, take openers: List<Size>) {
  puzzle = @puzzle
  var passed_actions = BitSet.new(), passed_gates = BitSet.new()
  loop {
    @add_landmark(openers)
    var gates = openers.filter_map(opener => puzzle.closed_gate(puzzle.actions[opener], @state))
    if @is_dead_end or gates.size < openers.size { return }
    gates.retain(gate => passed_gates.add(gate))
    if gates.any(gate => @followed_gates.has(gate)) { return }
    for opener in openers { passed_actions.add(opener) }
    openers.clear()
    for gate in gates {
      @followed_gates.add(gate)
      puzzle.add_openers(puzzle.gates[gate], @state, edit openers)
    }

    openers.retain(opener => not passed_actions.has(opener))
  }
}

fn Tally.add_landmark(edit self, members: [Size]) {
  if members.is_empty() {
    @is_dead_end = true
    return
  }

  @total.landmarks += 1
  actions = @puzzle.actions
  if not members.any(member => @counted_actions.has(member)) {
    is_extra = members.all(member => actions[member].is_extra)
    @total.cost = @total.cost.plus(Cost { extra_edits: Int(is_extra), edits: 1 })
    for member in members { @counted_actions.add(member) }
  }

  // A menu's gate is at the same depth for every question inside it.
  first = actions[members[0]]
  for depth, gate in first.gates {
    if not members[1..].all(member => actions[member].gates.get(depth) == gate) { break }
    if @seen_gates.add(gate) { @gates_to_open.push(gate) }
  }

  for goal in first.undoes {
    if members[1..].all(member => actions[member].undoes.has(goal)) { @must_make(goal) }
  }
}
