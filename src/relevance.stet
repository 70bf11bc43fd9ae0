// Finds what can still matter from a state, so that the search can forget the rest. Two routes that
// met a goal through different prerequisites then arrive at the same state.
//
// A fact is *watched* if it's a goal, or a relevant action's gate mentions it. So are a fork's
// facts, if it's unmet or a relevant action could leave it so. An action is relevant if it makes a
// watched fact that's false now, or that a relevant action could make false. Any plan still works
// without its other actions, and taking a relevant one never makes more things matter.
import bitset { BitSet }
import ./puzzle { Fork, Puzzle, Span }

pub type Relevance {
  puzzle: read Puzzle,
  spans: List<Span>,       // for each cell, what it holds now or a relevant action writes
  safe_forks: List<Fork>,  // the unsettled ones that are met anywhere in those spans
  watched: BitSet = BitSet.new(),
  in_doubt: BitSet = BitSet.new(),  // watched facts that are false somewhere in their cell's span
  seen_gates: BitSet = BitSet.new(),
  to_follow: List<Size> = [],  // facts that have just come into doubt
  widened: Set<Size> = Set(),  // cells whose facts have yet to be checked against their spans
}

pub fn Relevance.new(puzzle: Puzzle, state: [u64]) -> Relevance {
  spans = puzzle.cells.map(cell => Span.of(state[cell.slot.word] & cell.slot.mask))
  var relevance = Relevance { puzzle, spans, safe_forks: puzzle.unsettled_forks(state) }
  for goal in puzzle.goals { relevance.watch(goal) }
  loop {
    relevance.follow_all()
    relevance.check_forks()
    if relevance.to_follow.is_empty() { return relevance }
  }
}

fn Relevance.follow_all(edit self) {
  puzzle = @puzzle
  while not @to_follow.is_empty() {
    while @to_follow.pop() is some(fact) { @follow(fact) }
    for cell in replace(edit @widened, Set()) {
      for fact in puzzle.cells[cell].facts {
        if @watched.has(fact) { @check(fact) }
      }
    }
  }
}

fn Relevance.check_forks(edit self) {
  if @safe_forks.is_empty() { return }
  terms = @puzzle.terms
  is_safe = terms.evaluate(fact => @is_safe(fact))
  doubted = @safe_forks.filter(fork => not is_safe[fork.root]).map(fork => fork.root)
  @safe_forks.retain(fork => is_safe[fork.root])
  for fact in terms.facts_of(doubted) { @watch(fact) }
}

pub fn Relevance.actions(self) -> BitSet {
  var actions = BitSet.new()
  for number, fact in @puzzle.facts {
    if not @in_doubt.has(number) { continue }
    for action in fact.makers { actions.add(action) }
  }

  actions
}

// Settles the safe forks, and resets each cell that no watched fact is about.
pub fn Relevance.forget_the_rest(self, edit state: [u64]) {
  for fork in @safe_forks { state[fork.slot.word] |= fork.slot.mask }
  for cell in @puzzle.cells {
    if cell.goal is none and not cell.facts.any(fact => @watched.has(fact)) {
      state[cell.slot.word] &= ~cell.slot.mask
    }
  }
}

// Takes in all of the fact's makers at once, since a number may have hundreds.
fn Relevance.follow(edit self, fact: Size) {
  puzzle = @puzzle
  footprint = puzzle.footprints[fact]
  for gate in footprint.gates {
    if @seen_gates.add(gate) { puzzle.gates[gate].each_fact(other => @watch(other)) }
  }

  for cell, written in footprint.writes {
    span = @spans[cell].joined(written)
    if span == @spans[cell] { continue }
    @spans[cell] = span
    @widened.add(cell)
  }
}

inline fn Relevance.watch(edit self, fact: Size) {
  if @watched.add(fact) { @check(fact) }
}

inline fn Relevance.check(edit self, fact: Size) {
  if not @is_safe(fact) and @in_doubt.add(fact) { @to_follow.push(fact) }
}

inline fn Relevance.is_safe(self, number: Size) -> Bool {
  fact = @puzzle.facts[number]
  span = @spans[fact.cell]
  fact.admits(span.low) and fact.admits(span.high)
}
