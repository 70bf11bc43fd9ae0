// Turns the menus, a block and the requested answers into a Puzzle.
import ./actions { ActionSource }
import ./agenda { Agenda }
import ./candidates { Cutoff, Subject }
import ./cells { Cells, Fact, Facts, Formula }
import ./demands { Demands, Terms }
import ./effect
import ./field { Field }
import ./layout { Layout }
import ./menus { Answer, Menus }
import ./puzzle { Cell, Footprint, Puzzle }
import ./sharing { Sharing }

// `editable` has the questions that may be edited, among them each requested one that isn't locked.
//
// If `requests` is only a part of the profile, `sharers` has the profile's answers on the same
// bits. They needn't hold or be in effect, but entering one is still a requested edit.
pub fn compile(
  menus: Menus,
  sharing: Sharing,
  block: [u8],
  requests: [Answer],
  editable: [Size],
  cutoff: Cutoff = Cutoff {},
  sharers: [Answer] = [],
) -> Puzzle {
  claim if result.has_every_value {
    every Subject.candidates returned found { found.is_complete }
  }

  needs = effect.needs_behind(menus, requests)
  need_gates = needs.map(need => menus.need_gates[need])
  cells = Cells.new(relevant_fields(menus, sharing, editable, requests, need_gates))

  var facts = Facts.new()
  gates = gate_formulas(menus, cells, editable, edit facts)
  demands = Demands.new(menus, cells, requests, needs, edit facts)
  gate_facts = facts.list()
  agenda = Agenda.new(menus, cells, requests, editable, demands, edit facts)
  answer_facts = agenda.goals.filter(goal => goal.is_requested).map(goal => facts.get(goal.fact))
  layout = Layout.new(cells, gate_facts, answer_facts)

  start_values = cells.fields.map(cell => cell.load(block))
  var puzzle = bare_puzzle(layout, start_values, facts.list(), gates.values(), demands.terms)
  add_agenda(edit puzzle, agenda)

  source = ActionSource { menus, sharing, block, cells, layout, cutoff, gates, need_gates }
  offer = source.offer(editable, requests + sharers)
  puzzle.has_every_value = offer.has_every_value
  puzzle.add_actions(offer.actions)
  puzzle
}

// Returns a formula for each gate of the editable questions, by the gate's index in the menus.
fn gate_formulas(
  menus: Menus,
  cells: Cells,
  editable: [Size],
  edit facts: Facts,
) -> Map<Size, Formula> {
  var formulas = Map<Size, Formula>()
  for index in editable {
    for gate in menus.questions[index].gates {
      if formulas.has(gate) { continue }
      formulas[gate] = facts.formula(cells, menus.gates[gate].condition, true)
    }
  }

  formulas
}

// Returns a puzzle with its cells and their facts, but no goals or actions yet.
fn bare_puzzle(
  layout: Layout,
  start_values: [u64],
  facts: [Fact],
  take gates: List<Formula>,
  take terms: Terms,
) -> Puzzle {
  var cells = layout.slots.map(slot => Cell { slot })
  for number, fact in facts { cells[fact.cell].facts.push(number) }

  Puzzle {
    start: layout.pack(start_values),
    cells,
    facts: facts.map(fact => layout.fact(fact)),
    footprints: List.filled(facts.size, Footprint {}),
    gates,
    actions: [],
    goals: [],
    terms,
    has_every_value: true,
  }
}

fn add_agenda(edit puzzle: Puzzle, agenda: Agenda) {
  for goal in agenda.goals { puzzle.add_goal(goal.fact, goal.is_requested) }
  for fork in agenda.forks { puzzle.add_fork(fork.root, agenda.goals_before(fork)) }
}

// Returns the fields that a plan can write, has to read, or must not change.
fn relevant_fields(
  menus: Menus,
  sharing: Sharing,
  editable: [Size],
  requests: [Answer],
  need_gates: [Size],
) -> List<Field> {
  var fields = Set.of(requests.map(request => menus.questions[request.question].field))
  var gates = Set.of(need_gates)
  for index in editable {
    question = menus.questions[index]
    fields.add(question.field)
    gates.extend(question.gates)
    for other in sharing.questions_on(question.field) {
      if menus.questions[other].is_locked { fields.add(menus.questions[other].field) }
    }
  }

  for gate in gates {
    fields.extend(menus.gates[gate].named.map(index => menus.questions[index].field))
  }

  fields.keys()
}
