// What the search works on: the block reduced to a few packed bits for each cell that matters, the
// edits worth trying as actions, and the requested answers and what they need as facts to make
// true.
//
// An answer that an extra edit stores doesn't count until it's entered. So a requested cell that
// this could happen to has a *mark*: one more cell, of one bit, that takes over its goal.
//
// A *fork* is something that the answers need, and that can be met in several ways. It's *settled*
// once it's met and no action that still matters could undo that. The state has a bit for this, so
// that it can forget which way the fork was met.
import ./cells { Formula }
import ./demands { Terms }
import ./menus { Answer }

// Each cell's band, packed into words.
pub type State = List<u64>

// Where a cell's band is kept in a State.
pub data Slot { word: Size, mask: u64 }

// The lowest and the highest of some of a cell's bands, shifted to line up with its slot.
pub data Span { low: u64, high: u64 }

pub fn Span.of(bits: u64) -> Span { Span { low: bits, high: bits } }

pub fn Span.joined(self, other: Span) -> Span {
  Span { low: min(@low, other.low), high: max(@high, other.high) }
}

// A fact, as limits on a cell's band that are shifted to line up with the slot.
pub data PackedFact {
  cell: Size,
  slot: Slot,
  low: u64,
  high: u64,
  makers: List<Size> = [],  // the actions that leave it true
  users: List<Size> = [],   // the actions whose gates mention it
}

pub fn PackedFact.admits(self, bits: u64) -> Bool { @low <= bits <= @high }

// What all the makers of a fact, taken together, wait for and write to each cell.
pub data Footprint { gates: Set<Size> = Set(), writes: Map<Size, Span> = Map() }

fn Footprint.add(edit self, action: Action) {
  @gates.extend(action.gates)
  for write in action.writes {
    edit span = @writes.get_or_insert(write.cell, Span.of(write.bits))
    span = span.joined(Span.of(write.bits))
  }
}

pub data Cell {
  slot: Slot,
  is_mark: Bool = false,
  is_requested: Bool = false,
  goal: Size? = none,
  facts: List<Size> = [],
  writers: List<(Size, u64)> = [],  // each action that writes it, and the bits that it writes
}

pub data Write { cell: Size, slot: Slot, bits: u64 }

// `answer` is the fact that a cell has its requested value, and `goal` that its mark is set.
data Mark { answer: Size, goal: Size, set: Write }

pub data Action {
  answer: Answer,
  is_extra: Bool,
  gates: List<Size>,  // outermost first
  writes: List<Write>,
  undoes: List<Size> = [],  // the goals that it leaves unmet
}

// Fewer extra edits is cheaper, however many requested ones that takes.
pub data Cost { extra_edits: Int = 0, edits: Int = 0 }

pub Cost is Ordered

pub fn Cost.plus(self, other: Cost) -> Cost {
  Cost { extra_edits: @extra_edits + other.extra_edits, edits: @edits + other.edits }
}

pub fn Action.cost(self) -> Cost { Cost { extra_edits: Int(@is_extra), edits: 1 } }

// One of the roots of Puzzle.terms, the bit that says whether it's settled, and how many of the
// goals are worked on before it.
pub data Fork { root: Size, slot: Slot, goals_before: Size }

pub data Puzzle {
  start: State,
  cells: List<Cell>,
  facts: List<PackedFact>,
  footprints: List<Footprint>,  // one for each fact
  gates: List<Formula>,
  actions: List<Action>,
  goals: List<Size>,  // facts, with each before those of the questions that reveal its question
  terms: Terms,
  forks: List<Fork> = [],  // these have to be met too, and are in the same order
  has_every_value: Bool,   // false if some values of a number were left out
}

// Adds a goal, after those that are there. This has to come before the actions are added.
pub fn Puzzle.add_goal(edit self, fact: Size, is_requested: Bool) {
  @goals.push(fact)
  edit cell = @cells[@facts[fact].cell]
  cell.goal = fact
  if is_requested { cell.is_requested = true }
}

// Adds a fork that isn't settled yet. This has to come before the actions are added.
pub fn Puzzle.add_fork(edit self, root: Size, goals_before: Size) {
  @forks.push(Fork { root, slot: @add_bit(@forks.size), goals_before })
}

// Makes room in the state for the next in a series of bits.
fn Puzzle.add_bit(edit self, number: Size) -> Slot {
  if number % 64 == 0 { @start.push(0) }
  Slot { word: @start.size - 1, mask: u64(1) << (number % 64) }
}

// Adds the actions, in order, apart from those that are hidden for good: their gates would stay
// closed even if no fact ever became false again.
pub fn Puzzle.add_actions(edit self, take actions: List<Action>) {
  var is_possible = List.filled_by(@facts.size, fact => @holds(fact, @start))
  var hidden = List.filled_by(actions.size, number => number)
  loop {
    count_before = hidden.size
    hidden.retain(number => {
      action = actions[number]
      if not action.gates.all(gate => @gates[gate].is_met(fact => is_possible[fact])) {
        return true
      }

      for fact in @facts_made(action) { is_possible[fact] = true }
      false
    })

    if hidden.size == count_before { break }
  }

  hidden_for_good = Set.of(hidden)
  var usable = List<Action>()
  for number, action in take actions {
    if not hidden_for_good.has(number) { usable.push(action) }
  }

  @add_marks(edit usable)
  for action in take usable { @add_action(action) }
}

// A requested edit sets a cell's mark, and any other value clears it. An extra edit that writes the
// answer leaves the mark as it was, since it changes the cell only if the mark is already clear.
fn Puzzle.add_marks(edit self, edit actions: [Action]) {
  var marks = Map<Size, Mark>()  // by the cell that each is for
  for action in actions {
    for write in action.writes {
      answer = @cells[write.cell].goal else continue
      if action.is_extra and @cells[write.cell].is_requested and @facts[answer].admits(write.bits) {
        marks[write.cell] = @add_mark(answer, marks.size)
      }
    }
  }

  @goals = @goals.map(goal => marks.get(@facts[goal].cell)?.goal else goal)
  for edit action in actions {
    action.writes += action.writes.filter_map(write => {
      mark = try marks.get(write.cell)
      if not action.is_extra { return mark.set }
      if @facts[mark.answer].admits(write.bits) { none } else { Write { ..mark.set, bits: 0 } }
    })
  }
}

// Moves a cell's goal to a new mark, which starts out set if the block has the answer.
fn Puzzle.add_mark(edit self, answer: Size, number: Size) -> Mark {
  slot = @add_bit(number)
  if @holds(answer, @start) { @start[slot.word] |= slot.mask }

  (cell, goal) = (@cells.size, @facts.size)
  @cells[@facts[answer].cell].goal = none
  @cells.push(Cell { slot, is_mark: true, goal, facts: [goal] })
  @facts.push(PackedFact { cell, slot, low: slot.mask, high: slot.mask })
  @footprints.push(Footprint {})
  Mark { answer, goal, set: Write { cell, slot, bits: slot.mask } }
}

fn Puzzle.facts_made(self, action: Action) -> List<Size> {
  action.writes.flat_map(write => {
    @cells[write.cell].facts.filter(fact => @facts[fact].admits(write.bits))
  })
}

// Adds an action, unless it makes no fact true and so can't bring any goal closer.
fn Puzzle.add_action(edit self, take action: Action) {
  made = @facts_made(action)
  if made.is_empty() { return }
  number = @actions.size
  for fact in made {
    @facts[fact].makers.push(number)
    @footprints[fact].add(action)
  }

  for gate in action.gates {
    @gates[gate].each_fact(fact => @facts[fact].users.push(number))
  }

  action.undoes = action.writes.filter_map(write => {
    goal = try @cells[write.cell].goal
    if @facts[goal].admits(write.bits) { none } else { goal }
  })

  for write in action.writes { @cells[write.cell].writers.push((number, write.bits)) }
  @actions.push(action)
}

// Returns false only if a shortest plan can't have more extra edits than this. It would never pass
// through a state twice.
pub fn Puzzle.may_take_more_than(self, extra_edits: Size) -> Bool {
  if not @actions.any(action => action.is_extra) { return false }
  state_count = 2.checked_pow(@cells.sum(cell => cell.slot.mask.count_ones())) else return true
  state_count - 1 > extra_edits
}

pub inline fn Puzzle.holds(self, fact: Size, state: [u64]) -> Bool {
  limits = @facts[fact]
  limits.admits(state[limits.slot.word] & limits.slot.mask)
}

pub fn Puzzle.is_met(self, formula: Formula, state: [u64]) -> Bool {
  formula.is_met(fact => @holds(fact, state))
}

// Adds actions of which at least one has to be taken before an unmet formula can be met.
pub fn Puzzle.add_openers(self, formula: Formula, state: [u64], edit actions: List<Size>) {
  match formula {
    :fact(fact) => actions.extend(@facts[fact].makers)
    :any_of(parts) => for part in parts { @add_openers(part, state, edit actions) }
    :all_of(parts) => {
      unmet = parts.first_where(part => not @is_met(part, state)) else panic("the formula is unmet")
      @add_openers(unmet, state, edit actions)
    }
  }
}

// Returns the outermost gate that keeps the action from being taken, or none if it's available.
pub fn Puzzle.closed_gate(self, action: Action, state: [u64]) -> Size? {
  action.gates.first_where(gate => not @is_met(@gates[gate], state))
}

// Returns actions of which one has to be taken to meet the first goal or fork that's unmet. It's
// none if the state meets them all.
pub fn Puzzle.first_unmet_goal(self, state: [u64]) -> List<Size>? {
  met_count = @goals.find_where(goal => not @holds(goal, state)) else @goals.size
  is_met = @terms.evaluate(fact => @holds(fact, state))
  for fork in @unsettled_forks(state) {
    if fork.goals_before > met_count { break }
    if not is_met[fork.root] { return @makers_of(@terms.missing_facts([fork.root], is_met)) }
  }

  @facts[try @goals.get(met_count)].makers
}

pub fn Puzzle.unsettled_forks(self, state: [u64]) -> List<Fork> {
  @forks.filter(fork => state[fork.slot.word] & fork.slot.mask == 0)
}

pub fn Puzzle.makers_of(self, facts: [Size]) -> List<Size> {
  facts.flat_map(fact => @facts[fact].makers)
}

fn Write.would_change(self, state: [u64]) -> Bool { state[@slot.word] & @slot.mask != @bits }

pub fn Action.would_change(self, state: [u64]) -> Bool {
  @writes.any(write => write.would_change(state))
}

// The same, apart from marks.
pub fn Puzzle.would_change_block(self, action: Action, state: [u64]) -> Bool {
  action.writes.any(write => not @cells[write.cell].is_mark and write.would_change(state))
}

pub fn Action.apply(self, edit state: [u64]) {
  for write in @writes {
    state[write.slot.word] = (state[write.slot.word] & ~write.slot.mask) | write.bits
  }
}
