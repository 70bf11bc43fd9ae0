// Makes a plan's edits on a block, one at a time, as someone in the setup menus would.
//
// Every block that's written comes from here. This shares nothing with the search's picture of the
// menus, so a mistake in the search can't break one of the rules that are claimed below.
import ./effect
import ./field { Field }
import ./menus { Answer, Menus }
import ./rules

// Each case has the index of the question that the plan wronged.
pub type Violation =
  | unavailable(Size)
  | not_allowed(Size)
  | changes_locked(Size)
  | unmet(Size)
  | not_entered(Size)  // an extra edit had the last word on one of its bits
  | not_in_effect(Size)

pub fn apply(menus: Menus, start: [u8], requests: [Answer], edits: [Answer]) -> List<u8> {
  // Whatever is stored is one of the edits, and its question is available and allows it.
  claim before Field.store(field, block, value) {
    any change in edits {
      change.question < menus.questions.size
        and field == menus.questions[change.question].field
        and value == change.value
        and rules.is_shown(menus, menus.questions[change.question], block)
        and rules.is_allowed(menus.questions[change.question], value)
    }
  }

  claim if succeeds { rules.is_safe_result(menus, start, requests, result) }

  // It accepts just the edits that keep the rules, and returns what they make of the block.
  claim succeeds == rules.is_plan(menus, start, requests, edits)
  claim if succeeds { result == rules.after(menus, start, edits) }

  locked = locked_questions(menus)
  var block = copy start
  for done, change in edits {
    invariant block == rules.after(menus, start, edits[..done])
    invariant every at in 0..done { rules.can_make(menus, start, edits, at) }
    invariant rules.keeps_locked_bits(menus, start, block)       // even for a moment
    invariant rules.keeps_undescribed_bits(menus, start, block)  // only fields are stored

    question = menus.questions[change.question]
    if not menus.is_available(question, block) { fail Violation.unavailable(change.question) }
    if not question.allows(change.value) { fail Violation.not_allowed(change.question) }
    if question.is_locked { fail Violation.changes_locked(change.question) }
    question.field.store(edit block, change.value)
    for at, index in locked {
      invariant every checked in locked[..at] {
        rules.is_kept(menus.questions[checked].field, start, block)
      }

      field = menus.questions[index].field
      if field.overlaps(question.field) and not field.is_same_in(start, block) {
        fail Violation.changes_locked(index)
      }
    }
  }

  owed = owed_bits(menus, start, requests, edits)
  for at, request in requests {
    invariant every checked in requests[..at] {
      every bit: Int {
        not (rules.is_place_of(menus, checked, bit) and owed.has(bit))
      }
    }

    field = menus.questions[request.question].field
    if field.load(block) != request.value { fail Violation.unmet(request.question) }
    for bit in field.first_bit..field.end_bit() {
      invariant every checked in field.first_bit..bit { not owed.has(checked) }

      if owed.has(bit) { fail Violation.not_entered(request.question) }
    }
  }

  if effect.first_ineffective(menus, requests, block) is some(index) {
    fail Violation.not_in_effect(index)
  }

  block
}

// Returns the bits that an extra edit changes, and no later requested edit enters.
fn owed_bits(menus: Menus, start: [u8], requests: [Answer], edits: [Answer]) -> Set<Int> {
  claim every bit: Int {
    result.has(bit) == rules.is_owed(menus, start, requests, edits, bit)
  }

  requested = Set.of(requests)
  var block = copy start, owed = Set<Int>()
  for done, change in edits {
    invariant block == rules.after(menus, start, edits[..done])
    invariant every bit: Int {
      owed.has(bit) == rules.is_owed(menus, start, requests, edits[..done], bit)
    }

    field = menus.questions[change.question].field
    if requested.has(change) {
      spec was_owed = owed
      for entered in field.first_bit..field.end_bit() {
        invariant every bit: Int {
          owed.has(bit) == (was_owed.has(bit) and not field.first_bit <= bit < entered)
        }

        owed.swap_remove(entered)
      }
    } else {
      owed.extend(field.changed_bits(block, change.value))
    }

    field.store(edit block, change.value)
    proof rules.one_more_edit(menus, start, requests, edits[..done + 1])
  }

  owed
}

fn locked_questions(menus: Menus) -> List<Size> {
  claim every index, question in menus.questions {
    if question.is_locked { result.has(index) }
  }

  claim every index in result {
    index < menus.questions.size and menus.questions[index].is_locked
  }

  var locked = List<Size>()
  for index, question in menus.questions {
    if question.is_locked { locked.push(index) }
  }

  locked
}
