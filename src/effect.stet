// Works out which answers are in effect, which is to say that the firmware acts on them.
import bitset { BitSet }
import ./menus { Answer, Condition, Menus }
import ./rules

// Returns the first of the requested questions that isn't in effect in this block.
pub fn first_ineffective(menus: Menus, requests: [Answer], block: [u8]) -> Size? {
  claim (result is none) == rules.are_in_effect(menus, requests, block)
  claim if result is some(index) { rules.is_first_ineffective(menus, requests, block, index) }

  is_met = met_needs(menus, block)
  for request in requests {
    if not is_in_effect(menus, request.question, is_met) { return request.question }
  }

  none
}

// Returns whether each question is in effect in this block.
pub fn by_question(menus: Menus, block: [u8]) -> List<Bool> {
  claim result.size == menus.questions.size
  claim every index, is_active in result { is_active == rules.is_in_effect(menus, index, block) }

  is_met = met_needs(menus, block)
  List.filled_by(menus.questions.size, index => is_in_effect(menus, index, is_met))
}

// Returns whether each need is met.
fn met_needs(menus: Menus, block: [u8]) -> List<Bool> {
  claim result.size == menus.need_gates.size
  claim every need, met in result { met == rules.meets_need(menus, need, block) }

  var is_met = List<Bool>()
  for gate in menus.need_gates {
    // This is why one pass is enough, however long a chain of needs is.
    invariant every need, met in is_met { met == rules.meets_need(menus, need, block) }

    is_met.push(counts(menus, menus.gates[gate].condition, is_met, block))
  }

  is_met
}

// `is_met` has an entry for each need so far, which includes all of this question's.
fn is_in_effect(menus: Menus, index: Size, is_met: [Bool]) -> Bool {
  menus.questions[index].needs.all(need => is_met[need])
}

// Whether a `needs` condition is true, given the ones before it.
fn counts(menus: Menus, condition: Condition, is_met: [Bool], block: [u8]) -> Bool {
  proved require every need, met in is_met { met == rules.meets_need(menus, need, block) }
  claim result == rules.is_true_in_effect(menus, condition, is_met.size, block)

  match condition {
    :compare(index, _, _, _) => condition.holds(block) and is_in_effect(menus, index, is_met)
    :opposite(inner) => not counts(menus, inner, is_met, block)
    :all_of(parts) => parts.all(part => counts(menus, part, is_met, block))
    :any_of(parts) => parts.any(part => counts(menus, part, is_met, block))
  }
}

// Returns the needs that decide whether these answers are in effect, in order.
pub fn needs_behind(menus: Menus, answers: [Answer]) -> List<Size> {
  var pending = answers.flat_map(answer => menus.questions[answer.question].needs)
  var found = BitSet.new()
  while pending.pop() is some(need) {
    if not found.add(need) { continue }
    for named in menus.gates[menus.need_gates[need]].named {
      pending.extend(menus.questions[named].needs)
    }
  }

  found.list()
}
