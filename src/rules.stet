// What the rules in SPEC.md and NOTES.md mean, for claims to use.
//
// Nothing here runs, and nothing here calls the code that it judges. Keep it that way, or one slip
// would change both.
import ./menus { Condition, Menus, Question, Range }

// Whether `left SYMBOL right` is true, for a symbol as it's written in a menu file.
pub spec fn compares(left: Int, symbol: Str, right: Int) -> Bool {
  if left < right { return symbol == "<" or symbol == "<=" or symbol == "!=" }
  if left > right { return symbol == ">" or symbol == ">=" or symbol == "!=" }
  symbol == "==" or symbol == "<=" or symbol == ">="
}

pub spec fn is_true(condition: Condition, block: [u8]) -> Bool {
  match condition {
    :compare(field, relation, value) => compares(field.number_in(block), relation.symbol, value)
    :opposite(inner) => not is_true(inner, block)
    :all_of(parts) => every part in parts { is_true(part, block) }
    :any_of(parts) => any part in parts { is_true(part, block) }
  }
}

// A question is shown while its own condition and those of the menus around it are all true.
pub spec fn is_shown(menus: Menus, question: Question, block: [u8]) -> Bool {
  every gate in question.gates {
    gate < menus.gates.size and is_true(menus.gates[gate].condition, block)
  }
}

// Whether some whole number of steps up from the low end lands on the value, within the range.
pub spec fn is_on_a_step(range: Range, value: u64) -> Bool {
  value <= range.high and any steps: u64 { value == range.low + steps * range.step }
}

pub spec fn is_allowed(question: Question, value: u64) -> Bool {
  match question.allowed {
    :options(options) => any option in options { option.value == value }
    :range(range) => is_on_a_step(range, value)
  }
}
