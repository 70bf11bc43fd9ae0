// Reads a menu file. README.md describes the format.
import graph { Graph }
import ./checksum { Checksum }
import ./conditions
import ./field { Field, max_width }
import ./lines { Line, Mistake }
import ./menus { Allowed, Menus, Option, Question, Range }

// No list of bytes can be longer than this.
const max_block_size = 1 << 48

// What a menu passes on to everything inside it. `clauses` are indexes of lines with conditions.
type Scope { line_number: Int = 0, is_locked: Bool = false, clauses: List<Size> = [] }

// The gates that a line ends with.
type Clause { line_number: Int, when_gate: Size?, need_gate: Size? }

pub fn parse(text: Str) -> Menus {
  var declarations = lines.split(text)
  if declarations.is_empty() { fail Mistake { line_number: 1, message: "expected `size`" } }
  var menus = Menus { block_size: read_size(edit declarations[0]) }

  // A condition may name a later question, so the conditions are read last.
  var scope = Scope {}, outer_scopes = List<Scope>(), condition_lines = List<Line>()
  var clauses_by_question = List<List<Size>>()
  for edit line in declarations[1..] {
    if line.eat("end") {
      scope = outer_scopes.pop() else fail line.mistake("there's no menu to end")
      line.demand_end()
    } else if line.eat("menu") {
      if line.eat("locked") {
        fail line.mistake("expected the menu's name before `locked`")
      }

      _ = line.read_name("the menu's name")
      outer_scopes.push(scope)
      scope = read_access(edit line, scope, edit condition_lines)
    } else if line.eat("checksum") {
      if not outer_scopes.is_empty() { fail line.mistake("a checksum can't be inside a menu") }
      if menus.checksum is not none { fail line.mistake("there's already a checksum") }
      sum = read_checksum(edit line, menus.block_size)
      if menus.by_name.has(sum.name) {
        fail line.mistake("there's already a question named {sum.name}")
      }

      menus.checksum = sum
    } else {
      question = read_question(edit line, menus.block_size)
      if menus.is_checksum(question.name)
          or menus.by_name.put(question.name, menus.questions.size) is not none {
        fail line.mistake("there's already a question named {question.name}")
      }

      access = read_access(edit line, scope, edit condition_lines)
      menus.questions.push(Question { ..question, is_locked: access.is_locked })
      clauses_by_question.push(access.clauses)
    }
  }

  if not outer_scopes.is_empty() {
    fail Mistake { line_number: scope.line_number, message: "this menu has no `end`" }
  }

  var clauses = List<Clause>()
  for edit line in condition_lines {
    when_gate = read_gate(edit line, "when", edit menus)
    need_gate = read_gate(edit line, "needs", edit menus)
    line.demand_end()
    clauses.push(Clause { line_number: line.number, when_gate, need_gate })
  }

  attach_gates(edit menus, clauses, clauses_by_question)
  menus
}

// Reads the keyword and its condition if they come next, and returns the new gate's index.
fn read_gate(edit line: Line, keyword: Str, edit menus: Menus) -> Size? {
  if not line.eat(keyword) { return none }
  menus.gates.push(conditions.parse(edit line, menus))
  menus.gates.size - 1
}

// Gives each question the gates of its own line, and of the menus around it.
fn attach_gates(edit menus: Menus, clauses: [Clause], clauses_by_question: [List<Size>]) {
  menus.need_gates = need_gates_in_order(menus, clauses, clauses_by_question)
  var positions = Map<Size, Size>()
  for position, gate in menus.need_gates { positions[gate] = position }

  for index, edit question in menus.questions {
    for clause in clauses_by_question[index] {
      if clauses[clause].when_gate is some(gate) { question.gates.push(gate) }
      if clauses[clause].need_gate is some(gate) {
        question.gates.push(gate)
        question.needs.push(positions.get(gate) else panic("each `needs` has a position"))
      }
    }
  }
}

// Returns the `needs` gates, each after those of the questions that it names. Refuses a loop.
fn need_gates_in_order(
  menus: Menus,
  clauses: [Clause],
  clauses_by_question: [List<Size>],
) -> List<Size> {
  dependencies = Graph.of(clauses, (edges, clause) => {
    gate = clause.need_gate else return
    for named in menus.gates[gate].named {
      for other in clauses_by_question[named] { edges.add(other) }
    }
  })

  order = dependencies.reverse_toposort() catch cycle {
    first = clauses[cycle.nodes[0]]
    gate = first.need_gate else panic("only a `needs` leads anywhere")
    next = Int(cycle.nodes[1 % cycle.nodes.size])
    looped = menus.gates[gate].named.first_where(named => clauses_by_question[named].has(next))
      else panic("each link of a loop is through a named question")
    message = "{menus.questions[looped].name} needs itself, directly or through others"
    fail Mistake { line_number: first.line_number, message }
  }

  order.filter_map(clause => clauses[clause].need_gate)
}

// Reads the `locked` that may end a line, and sets the line aside if conditions follow. Adds both
// to those of the outer menus.
fn read_access(edit line: Line, outer: Scope, edit condition_lines: List<Line>) -> Scope {
  var scope = Scope { ..copy outer, line_number: line.number }
  if line.eat("locked") { scope.is_locked = true }
  if line.has_next("when") or line.has_next("needs") {
    scope.clauses.push(condition_lines.size)
    condition_lines.push(line)
  } else {
    line.demand_end()
  }

  scope
}

fn read_size(edit line: Line) -> Size {
  line.demand("size")
  size = line.read_number("a size in bytes", 1, max_block_size)
  line.demand_end()
  Int(size)
}

fn read_checksum(edit line: Line, block_size: Size) -> Checksum {
  name = line.read_name("the checksum's name")
  last_offset = u64(block_size - 1)
  line.demand("at")
  offset = line.read_number("an offset", 0, last_offset)
  width = if line.eat("width") { line.read_number("a width in bits", 8, 16) } else { 8 }
  if width != 8 and width != 16 { fail line.mistake("a checksum's width is 8 or 16") }
  field = Field { first_bit: 8 * Int(offset), width: Int(width) }
  if field.end_bit() > 8 * block_size { fail line.mistake("it runs past the end of the block") }

  line.demand("over")
  first = line.read_number("a first offset", 0, last_offset)
  line.demand("..")
  last = line.read_number("a last offset", first, last_offset)
  line.demand_end()
  Checksum { name, field, first: Int(first), last: Int(last) }
}

type Kind = toggle | choice | number

fn read_question(edit line: Line, block_size: Size) -> Question {
  kind = Kind.all.first_where(kind => line.eat(kind.name))
    else fail line.expected("`toggle`, `choice`, `number`, `checksum`, `menu` or `end`")
  name = line.read_name("the question's name")
  field = read_field(edit line, block_size)
  allowed: Allowed = match kind {
    :toggle => :options([Option { name: "off", value: 0 }, Option { name: "on", value: 1 }])
    :choice => :options(read_options(edit line, field))
    :number => :range(read_range(edit line, field))
  }

  Question { name, field, allowed }
}

fn read_field(edit line: Line, block_size: Size) -> Field {
  line.demand("at")
  offset = line.read_number("an offset", 0, u64(block_size - 1))
  var first_bit = 8 * Int(offset), width = 8
  if line.eat("bit") {
    first_bit += Int(line.read_number("a bit", 0, 7))
    width = 1
  }

  if line.eat("width") {
    width = Int(line.read_number("a width in bits", 1, max_width))
  }

  if first_bit + width > 8 * block_size { fail line.mistake("it runs past the end of the block") }
  Field { first_bit, width }
}

fn read_options(edit line: Line, field: Field) -> List<Option> {
  line.demand("options")
  var options = List<Option>(), names = Set<Text>(), values = Set<u64>()
  while options.is_empty() or line.has_second("=") {
    name = line.read_name("an option's name")
    line.demand("=")
    value = line.read_number("a value", 0, field.max_value())
    if not names.add(name) { fail line.mistake("two options are named {name}") }
    if not values.add(value) { fail line.mistake("two options have the value {value}") }
    options.push(Option { name, value })
  }

  options
}

fn read_range(edit line: Line, field: Field) -> Range {
  var low = u64(0), high = field.max_value(), step = u64(1)
  if line.eat("range") {
    low = line.read_number("a lowest value", 0, high)
    line.demand("..")
    high = line.read_number("a highest value", low, high)
  }

  if line.eat("step") { step = line.read_number("a step", 1, field.max_value()) }
  Range { low, high, step }
}
