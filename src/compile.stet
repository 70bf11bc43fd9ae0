// Turns the menus, a block and the requested answers into a Puzzle.
import ./agenda { Agenda }
import ./candidates { Cutoff, Subject }
import ./cells { Cells, Fact, Facts, Formula }
import ./demands { Demands, Terms }
import ./effect
import ./field { Field }
import ./layout { Layout }
import ./menus { Answer, Menus }
import ./puzzle { Action, Cell, Footprint, Puzzle }
import ./sharing { Sharing }

// `editable` has the questions that may be edited, among them each requested one that isn't locked.
//
// If `requests` is only a part of the profile, `sharers` has the profile's answers on the same
// bits. They needn't hold or be in effect, but entering one is still a requested edit.
pub fn compile(
  menus: Menus,
  sharing: Sharing,
  block: [u8],
  requests: [Answer],
  editable: [Size],
  cutoff: Cutoff = Cutoff {},
  sharers: [Answer] = [],
) -> Puzzle {
  claim if result.has_every_value {
    every Subject.candidates returned found { found.is_complete }
  }

  needs = effect.needs_behind(menus, requests)
  need_gates = needs.map(need => menus.need_gates[need])
  cells = Cells.new(relevant_fields(menus, sharing, editable, requests, need_gates))

  var facts = Facts.new()
  gates = gate_formulas(menus, cells, editable, edit facts)
  demands = Demands.new(menus, cells, requests, needs, edit facts)
  gate_facts = facts.list()
  agenda = Agenda.new(menus, cells, requests, editable, demands, edit facts)
  answer_facts = agenda.goals.filter(goal => goal.is_requested).map(goal => facts.get(goal.fact))
  layout = Layout.new(cells, gate_facts, answer_facts)

  start_values = cells.fields.map(cell => cell.load(block))
  var puzzle = bare_puzzle(layout, start_values, facts.list(), gates.values(), demands.terms)
  add_agenda(edit puzzle, agenda)

  asked = Map.of(requests + sharers, request => (request.question, request.value))
  all_gates = gates.keys() + need_gates
  thresholds = thresholds_by_question(menus, sharing, all_gates)
  var actions = List<Action>(), seen = Set<(Field, u64, Bool, List<Size>)>()
  for index in in_order_of_preference(menus, editable, all_gates) {
    question = menus.questions[index]
    start = question.field.load(block)
    subject = Subject {
      parts: cells.parts(question.field),
      bands: layout.bands,
      start,
      locked_bits: locked_bits(menus, sharing, question.field),
      cutoff,
      hints: thresholds[index].map(
        ((field, value)) => question.field.overwritten(start, field, value)
      ),
    }

    found = subject.candidates(question.allowed, asked.get(index))
    if not found.is_complete { puzzle.has_every_value = false }
    for value in found.values {
      // Questions that have the same field and gates would only repeat each other's actions.
      is_extra = asked.get(index) != value
      if not seen.add((question.field, value, is_extra, question.gates)) { continue }
      actions.push(Action {
        answer: Answer { question: index, value },
        is_extra,
        gates: question.gates.map(gate => gates.position(gate) else panic("it was added above")),
        writes: subject.parts.map(part => layout.write(part.cell, part.of_value(value))),
      })
    }
  }

  puzzle.add_actions(actions)
  puzzle
}

// Returns a formula for each gate of the editable questions, by the gate's index in the menus.
fn gate_formulas(
  menus: Menus,
  cells: Cells,
  editable: [Size],
  edit facts: Facts,
) -> Map<Size, Formula> {
  var formulas = Map<Size, Formula>()
  for index in editable {
    for gate in menus.questions[index].gates {
      if formulas.has(gate) { continue }
      formulas[gate] = facts.formula(cells, menus.gates[gate].condition, true)
    }
  }

  formulas
}

// Returns a puzzle with its cells and their facts, but no goals or actions yet.
fn bare_puzzle(
  layout: Layout,
  start_values: [u64],
  facts: [Fact],
  take gates: List<Formula>,
  take terms: Terms,
) -> Puzzle {
  var cells = layout.slots.map(slot => Cell { slot })
  for number, fact in facts { cells[fact.cell].facts.push(number) }

  Puzzle {
    start: layout.pack(start_values),
    cells,
    facts: facts.map(fact => layout.fact(fact)),
    footprints: List.filled(facts.size, Footprint {}),
    gates,
    actions: [],
    goals: [],
    terms,
    has_every_value: true,
  }
}

fn add_agenda(edit puzzle: Puzzle, agenda: Agenda) {
  for goal in agenda.goals { puzzle.add_goal(goal.fact, goal.is_requested) }
  for fork in agenda.forks { puzzle.add_fork(fork.root, agenda.goals_before(fork)) }
}

// Of equally good plans, the search tends to keep the one with earlier actions. A question that a
// condition names is the natural way to meet it, and a narrow one disturbs less than a wide one.
fn in_order_of_preference(menus: Menus, editable: [Size], gates: [Size]) -> List<Size> {
  named = Set.of(gates.flat_map(gate => menus.gates[gate].named))
  editable.sorted_by(index => (not named.has(index), menus.questions[index].field.width, index))
}

// Returns, for each question, the fields on its bits that these gates read, with each value that
// one is compared with and the values on either side.
fn thresholds_by_question(
  menus: Menus,
  sharing: Sharing,
  gates: [Size],
) -> List<List<(Field, u64)>> {
  var thresholds = Set<(Field, u64)>()
  for gate in gates {
    menus.gates[gate].condition.each_comparison((field, value) => {
      thresholds.add((field, value))
      if value > 0 { thresholds.add((field, value - 1)) }
      if value < field.max_value() { thresholds.add((field, value + 1)) }
    })
  }

  var by_question = List.filled(menus.questions.size, List<(Field, u64)>())
  for (field, value) in thresholds {
    for index in sharing.questions_on(field) { by_question[index].push((field, value)) }
  }

  by_question
}

// Returns the fields that a plan can write, has to read, or must not change.
fn relevant_fields(
  menus: Menus,
  sharing: Sharing,
  editable: [Size],
  requests: [Answer],
  need_gates: [Size],
) -> List<Field> {
  var fields = Set.of(requests.map(request => menus.questions[request.question].field))
  var gates = Set.of(need_gates)
  for index in editable {
    question = menus.questions[index]
    fields.add(question.field)
    gates.extend(question.gates)
    for other in sharing.questions_on(question.field) {
      if menus.questions[other].is_locked { fields.add(menus.questions[other].field) }
    }
  }

  for gate in gates {
    fields.extend(menus.gates[gate].named.map(index => menus.questions[index].field))
  }

  fields.keys()
}

// Returns a mask of the bits in the field's value that belong to locked questions.
fn locked_bits(menus: Menus, sharing: Sharing, field: Field) -> u64 {
  var mask = u64(0)
  for other in sharing.questions_on(field) {
    if menus.questions[other].is_locked { mask |= field.shared_mask(menus.questions[other].field) }
  }

  mask
}
