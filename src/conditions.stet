// Reads the condition that follows `when` or `needs`. `not` binds tightest, and then `and`.
import ./lines { Line }
import ./menus { Condition, Gate, Menus, Question, Relation }

pub fn parse(edit line: Line, menus: Menus) -> Gate {
  start = line.position()
  var named = List<Size>()
  condition = read_alternatives(edit line, menus, edit named) catch TooDeep {} {
    fail line.mistake("the condition is nested too deeply")
  }

  Gate { condition, text: line.text_since(start), named }
}

fn read_alternatives(edit line: Line, menus: Menus, edit named: List<Size>) -> Condition {
  var parts = List<Condition>()
  while parts.is_empty() or line.eat("or") {
    parts.push(read_requirements(edit line, menus, edit named))
  }

  if parts.size == 1 { parts.remove(0) } else { :any_of(parts) }
}

fn read_requirements(edit line: Line, menus: Menus, edit named: List<Size>) -> Condition {
  var parts = List<Condition>()
  while parts.is_empty() or line.eat("and") { parts.push(read_term(edit line, menus, edit named)) }
  if parts.size == 1 { parts.remove(0) } else { :all_of(parts) }
}

fn read_term(edit line: Line, menus: Menus, edit named: List<Size>) -> Condition {
  max_depth 200

  if line.eat("never") { return :any_of([]) }
  if line.eat("not") { return :opposite(read_term(edit line, menus, edit named)) }
  if line.eat("(") {
    inner = read_alternatives(edit line, menus, edit named)
    line.demand(")")
    return inner
  }

  index = read_question(edit line, menus)
  named.push(index)
  question = menus.questions[index]
  relation = Relation.all.first_where(relation => line.eat(relation.symbol))
    else fail line.expected("==, !=, <, <=, > or >=")
  :compare(index, question.field, relation, read_operand(edit line, question))
}

// Reads a question's name, and returns its index.
pub fn read_question(edit line: Line, menus: Menus) -> Size {
  name = line.read_name("a question's name")
  if menus.is_checksum(name) {
    fail line.mistake("{name} is the checksum, so it can't be answered or used in a condition")
  }

  menus.by_name.get(name) else fail line.mistake("there's no question named {name}")
}

// Shared bits can hold a value that the question doesn't allow, so a condition may test for one.
fn read_operand(edit line: Line, question: Question) -> u64 {
  word = line.read_name("a value")
  if question.option_named(word) is some(value) { return value }
  if lines.parse_number(word) is some(value) and value <= question.field.max_value() {
    return value
  }

  fail line.mistake("{question.name} can't hold {word}")
}
