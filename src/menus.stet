// The menu definitions: where each question stores its answer, which answers it allows, and when
// it's available.
//
// A *gate* is any condition that can hide a question, and is known by its index in Menus.gates. A
// *need* is a `needs` condition, and is known by its index in Menus.need_gates. Each need comes
// after those of the questions that it names.
import ./checksum { Checksum }
import ./field { Field }
import ./rules
import ./wording

pub data Menus {
  block_size: Size,
  questions: List<Question> = [],
  by_name: Map<Text, Size> = Map(),  // each question's index
  gates: List<Gate> = [],
  need_gates: List<Size> = [],  // the gate of each need
  checksum: Checksum? = none,   // not among `questions`, since nobody can answer it
}

pub data Question {
  name: Text,
  field: Field,
  allowed: Allowed,
  is_locked: Bool = false,
  gates: List<Size> = [],  // its own and those of the menus around it
  needs: List<Size> = [],  // its own and those of the menus around it
}

pub type Allowed = options(List<Option>) | range(Range)
pub data Option { name: Text, value: u64 }
pub data Range { low: u64, high: u64, step: u64 } where low <= high and step > 0

// A value for the question at an index of Menus.questions. It's a request in a profile, and an edit
// in a plan.
pub data Answer { question: Size, value: u64 }

// A `when` or `needs` condition, how the file spelled it, and the questions that it names.
pub data Gate { condition: Condition, text: Text, named: List<Size> = [] }

pub type Condition =
  | compare(question: Size, field: Field, relation: Relation, value: u64)
  | opposite(Condition)
  | all_of(List<Condition>)
  | any_of(List<Condition>)

pub table Relation | symbol: Str {
  equal            | "=="
  unequal          | "!="
  less             | "<"
  at_most          | "<="
  greater          | ">"
  at_least         | ">="
}

pub fn Relation.holds(self, left: u64, right: u64) -> Bool {
  claim result == rules.compares(left, @symbol, right)

  match self {
    :equal => left == right
    :unequal => left != right
    :less => left < right
    :at_most => left <= right
    :greater => left > right
    :at_least => left >= right
  }
}

// As in firmware, a condition reads the stored bits, even those of a question that's hidden.
pub fn Condition.holds(self, block: [u8]) -> Bool {
  claim result == rules.is_true(self, block)

  match self {
    :compare(_, field, relation, value) => relation.holds(field.load(block), value)
    :opposite(inner) => not inner.holds(block)
    :all_of(parts) => parts.all(part => part.holds(block))
    :any_of(parts) => parts.any(part => part.holds(block))
  }
}

pub fn Condition.each_comparison(self, visit: fn(Field, u64)) {
  match self {
    :compare(_, field, _, value) => visit(field, value)
    :opposite(inner) => inner.each_comparison(visit)
    :all_of(parts) | :any_of(parts) => for part in parts { part.each_comparison(visit) }
  }
}

pub fn Range.has(self, value: u64) -> Bool {
  claim result == rules.is_on_a_step(self, value)

  @low <= value <= @high and (value - @low) % @step == 0
}

pub fn Question.allows(self, value: u64) -> Bool {
  claim result == rules.is_allowed(self, value)

  match @allowed {
    :options(options) => options.any(option => option.value == value)
    :range(range) => range.has(value)
  }
}

pub fn Question.option_named(self, name: Str) -> u64? {
  :options(options) = @allowed else return none
  options.first_where(option => option.name == name)?.value
}

// Returns a number, or an option's name. Options may be named by numbers, so a value that none of
// them has is marked as raw.
pub fn Question.value_text(self, value: u64) -> Text {
  claim result == wording.word_for(self, value)

  :options(options) = @allowed else return "{value}"
  found = options.first_where(option => option.value == value) else return "raw({value})"
  found.name
}

pub fn Menus.is_checksum(self, name: Str) -> Bool { @checksum is some(sum) and sum.name == name }

pub fn Menus.is_under_the_sum(self, field: Field) -> Bool {
  claim result == rules.is_under_the_sum(self, field)

  @checksum is some(sum) and sum.field.overlaps(field)
}

pub fn Menus.is_available(self, question: Question, block: [u8]) -> Bool {
  claim result == rules.is_shown(self, question, block)

  question.gates.all(gate => @gates[gate].condition.holds(block))
}

// Spells out the conditions that hide the question in this block.
pub fn Menus.closed_gates_text(self, question: Question, block: [u8]) -> Text {
  closed = question.gates.filter(gate => not @gates[gate].condition.holds(block))
  closed.map(gate => @gates[gate].text).join("; ")
}

// Spells out all of the question's `needs` conditions.
pub fn Menus.needs_text(self, question: Question) -> Text {
  question.needs.map(need => @gates[@need_gates[need]].text).join("; ")
}

// Spells out an answer as a profile would.
pub fn Menus.answer_text(self, answer: Answer) -> Text {
  question = @questions[answer.question]
  "{question.name} = {question.value_text(answer.value)}"
}
