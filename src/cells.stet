// Cuts overlapping fields into cells, so that each field is a run of whole cells.
//
// This is how the search copes with shared bytes. An edit either replaces a cell or leaves it
// alone, and any condition can be restated as facts about single cells.
import ./field { Field, max_width }
import ./menus { Condition, Relation }

// The cells are in the block's order, and are known by their indexes.
pub type Cells { pub readonly fields: List<Field> }

pub fn Cells.new(fields: [Field]) -> Cells {
  // Each edge has the change in how many fields cover the bits from there on.
  var edges = fields.flat_map(field => [(Int(field.first_bit), 1), (field.end_bit(), -1)])
  edges.sort_by_int(edge => edge.0)
  var cells = List<Field>(), previous = 0, covering = 0
  for (bit, change) in edges {
    if covering > 0 and bit > previous {
      cells.push(Field { first_bit: previous, width: bit - previous })
    }

    covering += change
    previous = bit
  }

  Cells { fields: cells }
}

// One cell of a field, and where it starts in the field's value.
pub data Part { cell: Size, shift: Shift, max_value: u64 }
type Shift = Int where 0 <= it < max_width

pub fn Part.of_value(self, value: u64) -> u64 { (value >> @shift) & @max_value }

pub fn Part.replace_in(self, value: u64, piece: u64) -> u64 {
  (value & ~(@max_value << @shift)) | (piece << @shift)
}

// Returns the parts of one of the fields that the cells were cut from, lowest first.
pub fn Cells.parts(self, field: Field) -> List<Part> {
  first = @fields.partition_point(cell => cell.first_bit < field.first_bit)
  end = @fields.partition_point(cell => cell.first_bit < field.end_bit())
  List.filled_by(end - first, at => {
    cell = @fields[first + at]
    Part { cell: first + at, shift: cell.first_bit - field.first_bit, max_value: cell.max_value() }
  })
}

// That a cell's value is between two limits, inclusive.
pub data Fact { cell: Size, low: u64, high: u64 }

pub fn Fact.admits(self, value: u64) -> Bool { @low <= value <= @high }

// Whether both can be true of one cell.
pub fn Fact.overlaps(self, other: Fact) -> Bool { @low <= other.high and other.low <= @high }

// Any condition, restated as facts. It has no negations, so making a fact true never makes it
// false.
pub type Formula = fact(Size) | all_of(List<Formula>) | any_of(List<Formula>)

pub fn Formula.is_met(self, is_true: fn(Size) -> Bool) -> Bool {
  match self {
    :fact(fact) => is_true(fact)
    :all_of(parts) => parts.all(part => part.is_met(is_true))
    :any_of(parts) => parts.any(part => part.is_met(is_true))
  }
}

pub fn Formula.each_fact(self, visit: fn(Size)) {
  match self {
    :fact(fact) => visit(fact)
    :all_of(parts) | :any_of(parts) => for part in parts { part.each_fact(visit) }
  }
}

// Numbers the different facts, in the order that they're first mentioned.
pub type Facts { numbers: Map<Fact, Size> = Map() }

pub fn Facts.new() -> Facts { Facts {} }
pub fn Facts.list(self) -> List<Fact> { @numbers.keys() }
pub fn Facts.get(self, number: Size) -> Fact { @numbers.key_at(number) }
pub fn Facts.number(edit self, fact: Fact) -> Size { @numbers.get_or_insert(fact, @numbers.size) }

// Returns a formula that's met just when the condition has this outcome.
pub fn Facts.formula(edit self, cells: Cells, condition: Condition, outcome: Bool) -> Formula {
  match condition {
    :compare(_, field, relation, value) => {
      @comparison(cells.parts(field), if outcome { relation } else { opposite(relation) }, value)
    }
    :opposite(inner) => @formula(cells, inner, not outcome)
    :all_of(parts) | :any_of(parts) => {
      formulas = parts.map(part => @formula(cells, part, outcome))
      if (condition is :all_of(_)) == outcome { :all_of(formulas) } else { :any_of(formulas) }
    }
  }
}

table opposite(relation: Relation) -> Relation {
  :equal    => :unequal
  :unequal  => :equal
  :less     => :at_least
  :at_least => :less
  :greater  => :at_most
  :at_most  => :greater
}

fn Facts.comparison(edit self, parts: [Part], relation: Relation, value: u64) -> Formula {
  if relation == :equal {
    return :all_of(parts.map(part => @on_part(part, :equal, value)))
  }

  if relation == :unequal {
    return :any_of(parts.map(part => @on_part(part, :unequal, value)))
  }

  // As with digits, the highest part decides, unless it's a tie.
  strict: Relation = if relation is :less | :at_most { :less } else { :greater }
  var formula = @on_part(parts[0], relation, value)
  for part in parts[1..] {
    tie = Formula.all_of([@on_part(part, :equal, value), formula])
    formula = :any_of([@on_part(part, strict, value), tie])
  }

  formula
}

fn Facts.on_part(edit self, part: Part, relation: Relation, value: u64) -> Formula {
  limit = part.of_value(value)
  (low, high) = match relation {
    :equal => (limit, limit)
    :at_most => (u64(0), limit)
    :at_least => (limit, part.max_value)
    :less if limit > 0 => (u64(0), limit - 1)
    :greater if limit < part.max_value => (limit + 1, part.max_value)
    :less | :greater => return :any_of([])
    :unequal => return :any_of([@on_part(part, :less, value), @on_part(part, :greater, value)])
  }

  if low == 0 and high == part.max_value { return :all_of([]) }
  :fact(@number(Fact { cell: part.cell, low, high }))
}
