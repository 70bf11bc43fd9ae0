fn bits(first_bit: Size, end: Int) -> Field { Field { first_bit, width: end - first_bit } }

test "fields are cut at each other's edges, and gaps get no cell" {
  cells = Cells.new([bits(900, 964), bits(0, 16), bits(4, 8), bits(0, 16), bits(16, 17)])
  expect cells.fields == [bits(0, 4), bits(4, 8), bits(8, 16), bits(16, 17), bits(900, 964)]
  parts = cells.parts(bits(0, 16))
  expect parts.map(part => part.of_value(0xabcd)) == [0xd, 0xc, 0xab]
  expect parts[1].replace_in(0xabcd, 1) == 0xab1d
}

fn is_met(formula: Formula, is_true: [Bool]) -> Bool {
  match formula {
    :fact(fact) => is_true[fact]
    :all_of(parts) => parts.all(part => is_met(part, is_true))
    :any_of(parts) => parts.any(part => is_met(part, is_true))
  }
}

fn check_translation(condition: Condition) {
  cells = Cells.new([bits(0, 5), bits(2, 3)])
  for outcome in [true, false] {
    var facts = Facts.new()
    formula = facts.formula(cells, condition, outcome)
    for byte in 0..32 {
      block = [u8(byte)]
      is_true = facts.list().map(fact => fact.admits(cells.fields[fact.cell].load(block)))
      expect is_met(formula, is_true) == (condition.holds(block) == outcome)
    }
  }
}

test "every comparison on a field of three cells means the same as facts" {
  for relation in Relation.all {
    for value in 0..32 {
      check_translation(:compare(0, bits(0, 5), relation, u64(value)))
    }
  }
}

test "negations are pushed through `and` and `or`" {
  low = Condition.compare(0, bits(0, 5), :less, 20)
  marked = Condition.compare(0, bits(2, 3), :equal, 1)
  check_translation(:opposite(:all_of([low, :opposite(marked)])))
  check_translation(:any_of([:opposite(low), marked, :any_of([])]))
}
