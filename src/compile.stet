// Turns the menus, a block and the requested answers into a Puzzle.
import ./candidates { Cutoff, Subject }
import ./cells { Cells, Fact, Facts, Formula }
import ./demands { Demands }
import ./effect
import ./field { Field }
import ./layout { Layout }
import ./menus { Answer, Menus }
import ./puzzle { Action, Cell, Footprint, Puzzle }
import ./sharing { Sharing }

// `editable` has the questions that may be edited, among them each requested one that isn't locked.
//
// If `requests` is only a part of the profile, `sharers` has the profile's answers on the same
// bits. They needn't hold or be in effect, but entering one is still a requested edit.
pub fn compile(
  menus: Menus,
  sharing: Sharing,
  block: [u8],
  requests: [Answer],
  editable: [Size],
  cutoff: Cutoff = Cutoff {},
  sharers: [Answer] = [],
) -> Puzzle {
  claim if result.has_every_value {
    every Subject.candidates returned found { found.is_complete }
  }

  needs = effect.needs_behind(menus, requests)
  need_gates = needs.map(need => menus.need_gates[need])
  cells = Cells.new(relevant_fields(menus, sharing, editable, requests, need_gates))

  var facts = Facts.new(), gates = Map<Size, Formula>()
  for index in editable {
    for gate in menus.questions[index].gates {
      if not gates.has(gate) {
        gates[gate] = facts.formula(cells, menus.gates[gate].condition, true)
      }
    }
  }

  demands = Demands.new(menus, cells, requests, needs, edit facts)
  demanded = demands.facts.map(fact => facts.number(fact))
  gate_facts = facts.list()
  requested = Map.of(requests, request => (request.question, request.value))
  var goals = List<(Size, Size)>()  // each with its turn
  locked = requested.keys().filter(index => menus.questions[index].is_locked)
  for turn, index in editable + locked {
    value = requested.get(index) else continue
    for part in cells.parts(menus.questions[index].field) {
      piece = part.of_value(value)
      goals.push((facts.number(Fact { cell: part.cell, low: piece, high: piece }), turn))
    }
  }

  all_facts = facts.list()
  wanted = goals.map(((goal, _)) => all_facts[goal])
  layout = Layout.new(cells, gate_facts, wanted)

  // What's needed takes its turn with the answers, or a menu could be closed before it's met.
  turns = turns_by_cell(menus, cells, editable)
  goals.extend(demanded.map(goal => (goal, turns[all_facts[goal].cell])))
  goals.sort_by_int(((_, turn)) => turn)
  forks = demands.forks.map(root => {
    (root, demands.terms.facts_of([root]).map(fact => turns[all_facts[fact].cell]).min() else 0)
  })

  var puzzle = Puzzle {
    start: layout.pack(cells.fields.map(cell => cell.load(block))),
    cells: layout.slots.map(slot => Cell { slot }),
    facts: all_facts.map(fact => layout.fact(fact)),
    footprints: List.filled(all_facts.size, Footprint {}),
    gates: gates.values(),
    actions: [],
    goals: goals.map(((goal, _)) => goal),
    terms: demands.terms,
    has_every_value: true,
  }

  for number, fact in all_facts { puzzle.cells[fact.cell].facts.push(number) }
  for (goal, _) in goals { puzzle.cells[all_facts[goal].cell].goal = goal }
  for fact in wanted { puzzle.cells[fact.cell].is_requested = true }
  for (root, turn) in forks.sorted_by(((_, turn)) => turn) {
    puzzle.add_fork(root, goals.partition_point(goal => goal.1 <= turn))
  }

  asked = Map.of(requests + sharers, request => (request.question, request.value))
  all_gates = gates.keys() + need_gates
  thresholds = thresholds_by_question(menus, sharing, all_gates)
  var actions = List<Action>(), seen = Set<(Field, u64, Bool, List<Size>)>()
  for index in in_order_of_preference(menus, editable, all_gates) {
    question = menus.questions[index]
    start = question.field.load(block)
    subject = Subject {
      parts: cells.parts(question.field),
      bands: layout.bands,
      start,
      locked_bits: locked_bits(menus, sharing, question.field),
      cutoff,
      hints: thresholds[index].map(
        ((field, value)) => question.field.overwritten(start, field, value)
      ),
    }

    found = subject.candidates(question.allowed, asked.get(index))
    if not found.is_complete { puzzle.has_every_value = false }
    for value in found.values {
      // Questions that have the same field and gates would only repeat each other's actions.
      is_extra = asked.get(index) != value
      if not seen.add((question.field, value, is_extra, question.gates)) { continue }
      actions.push(Action {
        answer: Answer { question: index, value },
        is_extra,
        gates: question.gates.map(gate => gates.position(gate) else panic("it was added above")),
        writes: subject.parts.map(part => layout.write(part.cell, part.of_value(value))),
      })
    }
  }

  puzzle.add_actions(actions)
  puzzle
}

// Returns the position in `editable` of the first question on each cell, or 0 if there's none.
fn turns_by_cell(menus: Menus, cells: Cells, editable: [Size]) -> List<Size> {
  var turns = List.filled(cells.fields.size, Size(0))
  for turn, index in reverse editable {
    for part in cells.parts(menus.questions[index].field) { turns[part.cell] = turn }
  }

  turns
}

// Of equally good plans, the search tends to keep the one with earlier actions. A question that a
// condition names is the natural way to meet it, and a narrow one disturbs less than a wide one.
fn in_order_of_preference(menus: Menus, editable: [Size], gates: [Size]) -> List<Size> {
  named = Set.of(gates.flat_map(gate => menus.gates[gate].named))
  editable.sorted_by(index => (not named.has(index), menus.questions[index].field.width, index))
}

// Returns, for each question, the fields on its bits that these gates read, with each value that
// one is compared with and the values on either side.
fn thresholds_by_question(
  menus: Menus,
  sharing: Sharing,
  gates: [Size],
) -> List<List<(Field, u64)>> {
  var thresholds = Set<(Field, u64)>()
  for gate in gates {
    menus.gates[gate].condition.each_comparison((field, value) => {
      thresholds.add((field, value))
      if value > 0 { thresholds.add((field, value - 1)) }
      if value < field.max_value() { thresholds.add((field, value + 1)) }
    })
  }

  var by_question = List.filled(menus.questions.size, List<(Field, u64)>())
  for (field, value) in thresholds {
    for index in sharing.questions_on(field) { by_question[index].push((field, value)) }
  }

  by_question
}

// Returns the fields that a plan can write, has to read, or must not change.
fn relevant_fields(
  menus: Menus,
  sharing: Sharing,
  editable: [Size],
  requests: [Answer],
  need_gates: [Size],
) -> List<Field> {
  var fields = Set.of(requests.map(request => menus.questions[request.question].field))
  var gates = Set.of(need_gates)
  for index in editable {
    question = menus.questions[index]
    fields.add(question.field)
    gates.extend(question.gates)
    for other in sharing.questions_on(question.field) {
      if menus.questions[other].is_locked { fields.add(menus.questions[other].field) }
    }
  }

  for gate in gates {
    fields.extend(menus.gates[gate].named.map(index => menus.questions[index].field))
  }

  fields.keys()
}

// Returns a mask of the bits in the field's value that belong to locked questions.
fn locked_bits(menus: Menus, sharing: Sharing, field: Field) -> u64 {
  var mask = u64(0)
  for other in sharing.questions_on(field) {
    if menus.questions[other].is_locked { mask |= field.shared_mask(menus.questions[other].field) }
  }

  mask
}
