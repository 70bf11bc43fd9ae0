// Turns the edits that are worth trying into a puzzle's actions.
import ./candidates { Cutoff, Subject }
import ./cells { Cells, Formula }
import ./field { Field }
import ./layout { Layout }
import ./menus { Answer, Menus }
import ./puzzle { Action }
import ./sharing { Sharing }

pub data ActionSource {
  menus: read Menus,
  sharing: read Sharing,
  block: [u8],
  cells: read Cells,
  layout: read Layout,
  cutoff: Cutoff,
  gates: read Map<Size, Formula>,  // the puzzle's, in its order, by their indexes in the menus
  need_gates: [Size],              // those of the needs behind the requests
}

// If `has_every_value` is false, some values of a number were left out.
pub data Offer { actions: List<Action>, has_every_value: Bool }

// Returns the actions at these questions. One is extra unless it enters one of the answers.
pub fn ActionSource.offer(self, editable: [Size], answers: [Answer]) -> Offer {
  claim if result.has_every_value {
    every Subject.candidates returned found { found.is_complete }
  }

  requested = Map.of(answers, answer => (answer.question, answer.value))
  all_gates = @gates.keys() + @need_gates
  thresholds = thresholds_by_question(@menus, @sharing, all_gates)
  var actions = List<Action>(), has_every_value = true
  var seen = Set<(Field, u64, Bool, List<Size>)>()
  for index in in_order_of_preference(@menus, editable, all_gates) {
    question = @menus.questions[index]
    subject = @subject(question.field, thresholds[index])
    found = subject.candidates(question.allowed, requested.get(index))
    if not found.is_complete { has_every_value = false }
    for value in found.values {
      // Questions that have the same field and gates would only repeat each other's actions.
      is_extra = requested.get(index) != value
      if not seen.add((question.field, value, is_extra, question.gates)) { continue }
      actions.push(Action {
        answer: Answer { question: index, value },
        is_extra,
        gates: question.gates.map(gate => @gates.position(gate) else panic("it has a formula")),
        writes: subject.parts.map(part => @layout.write(part.cell, part.of_value(value))),
      })
    }
  }

  Offer { actions, has_every_value }
}

fn ActionSource.subject(self, field: Field, thresholds: [(Field, u64)]) -> Subject {
  start = field.load(@block)
  Subject {
    parts: @cells.parts(field),
    bands: @layout.bands,
    start,
    locked_bits: locked_bits(@menus, @sharing, field),
    cutoff: @cutoff,
    hints: thresholds.map(((other, value)) => field.overwritten(start, other, value)),
  }
}

// Of equally good plans, the search tends to keep the one with earlier actions. A question that a
// condition names is the natural way to meet it, and a narrow one disturbs less than a wide one.
fn in_order_of_preference(menus: Menus, editable: [Size], gates: [Size]) -> List<Size> {
  named = Set.of(gates.flat_map(gate => menus.gates[gate].named))
  editable.sorted_by(index => (not named.has(index), menus.questions[index].field.width, index))
}

// Returns, for each question, the fields on its bits that these gates read, with each value that
// one is compared with and the values on either side.
fn thresholds_by_question(
  menus: Menus,
  sharing: Sharing,
  gates: [Size],
) -> List<List<(Field, u64)>> {
  var thresholds = Set<(Field, u64)>()
  for gate in gates {
    menus.gates[gate].condition.each_comparison((field, value) => {
      thresholds.add((field, value))
      if value > 0 { thresholds.add((field, value - 1)) }
      if value < field.max_value() { thresholds.add((field, value + 1)) }
    })
  }

  var by_question = List.filled(menus.questions.size, List<(Field, u64)>())
  for (field, value) in thresholds {
    for index in sharing.questions_on(field) { by_question[index].push((field, value)) }
  }

  by_question
}

// Returns a mask of the bits in the field's value that belong to locked questions.
fn locked_bits(menus: Menus, sharing: Sharing, field: Field) -> u64 {
  var mask = u64(0)
  for other in sharing.questions_on(field) {
    if menus.questions[other].is_locked { mask |= field.shared_mask(menus.questions[other].field) }
  }

  mask
}
