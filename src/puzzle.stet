// What the search works on: the block reduced to a few packed bits for each cell that matters, the
// edits worth trying as actions, and the requested answers as facts to make true.
import ./cells { Need }
import ./menus { Answer }

// Each cell's band, packed into words.
pub type State = List<u64>

// Where a cell's band is kept in a State.
pub data Slot { word: Size, mask: u64 }

// A fact, as limits on a cell's band that are shifted to line up with the slot.
pub data PackedFact {
  slot: Slot,
  low: u64,
  high: u64,
  makers: List<Size> = [],  // the actions that leave it true
}

pub data Write { cell: Size, slot: Slot, bits: u64 }

pub data Action {
  answer: Answer,
  is_extra: Bool,
  gates: List<Size>,  // outermost first
  writes: List<Write>,
}

// Fewer extra edits is cheaper, however many requested ones that takes.
pub data Cost { extra_edits: Int = 0, edits: Int = 0 }

pub Cost is Ordered

pub fn Cost.plus(self, other: Cost) -> Cost {
  Cost { extra_edits: @extra_edits + other.extra_edits, edits: @edits + other.edits }
}

pub fn Action.cost(self) -> Cost { Cost { extra_edits: Int(@is_extra), edits: 1 } }

pub data Puzzle {
  start: State,
  facts: List<PackedFact>,
  gates: List<Need>,
  actions: List<Action>,
  goals: List<Size>,      // facts, with each before those of the questions that reveal its question
  has_every_value: Bool,  // false if some values of a number were left out
}

pub inline fn Puzzle.holds(self, fact: Size, state: [u64]) -> Bool {
  limits = @facts[fact]
  limits.low <= (state[limits.slot.word] & limits.slot.mask) <= limits.high
}

pub fn Puzzle.is_met(self, need: Need, state: [u64]) -> Bool {
  match need {
    :fact(fact) => @holds(fact, state)
    :all_of(parts) => parts.all(part => @is_met(part, state))
    :any_of(parts) => parts.any(part => @is_met(part, state))
  }
}

// Returns the outermost gate that keeps the action from being taken, or none if it's available.
pub fn Puzzle.closed_gate(self, action: Action, state: [u64]) -> Size? {
  action.gates.first_where(gate => not @is_met(@gates[gate], state))
}

pub fn Puzzle.first_unmet_goal(self, state: [u64]) -> Size? {
  @goals.first_where(goal => not @holds(goal, state))
}

pub fn Action.would_change(self, state: [u64]) -> Bool {
  @writes.any(write => state[write.slot.word] & write.slot.mask != write.bits)
}

pub fn Action.apply(self, edit state: [u64]) {
  for write in @writes {
    state[write.slot.word] = (state[write.slot.word] & ~write.slot.mask) | write.bits
  }
}
