// Makes a plan's edits on a block, one at a time, as someone in the setup menus would.
//
// Every block that's written comes from here. This shares nothing with the search's picture of the
// menus, so a mistake in the search can't break one of the rules that are claimed below.
import ./field { Field }
import ./menus { Answer, Menus }
import ./rules

// Each case has the index of the question that the plan wronged.
pub type Violation = unavailable(Size) | not_allowed(Size) | changes_locked(Size) | unmet(Size)

pub fn apply(menus: Menus, start: [u8], requests: [Answer], edits: [Answer]) -> List<u8> {
  // Whatever is stored is one of the edits, and its question is available and allows it.
  claim before Field.store(field, block, value) {
    any change in edits {
      change.question < menus.questions.size
        and field == menus.questions[change.question].field
        and value == change.value
        and rules.is_shown(menus, menus.questions[change.question], block)
        and rules.is_allowed(menus.questions[change.question], value)
    }
  }

  claim if succeeds { rules.is_safe_result(menus, start, requests, result) }

  // It accepts just the edits that keep the rules, and returns what they make of the block.
  claim succeeds == rules.is_plan(menus, start, requests, edits)
  claim if succeeds { result == rules.after(menus, start, edits) }

  locked = locked_questions(menus)
  var block = copy start
  for done, change in edits {
    invariant block == rules.after(menus, start, edits[..done])
    invariant every at in 0..done { rules.can_make(menus, start, edits, at) }
    invariant rules.keeps_locked_bits(menus, start, block)
    invariant rules.keeps_undescribed_bits(menus, start, block)

    question = menus.questions[change.question]
    if not menus.is_available(question, block) { fail Violation.unavailable(change.question) }
    if not question.allows(change.value) { fail Violation.not_allowed(change.question) }
    if question.is_locked { fail Violation.changes_locked(change.question) }
    question.field.store(edit block, change.value)
    for at, index in locked {
      invariant every checked in locked[..at] {
        rules.is_kept(menus.questions[checked].field, start, block)
      }

      field = menus.questions[index].field
      if field.overlaps(question.field) and not field.is_same_in(start, block) {
        fail Violation.changes_locked(index)
      }
    }
  }

  for request in requests {
    if menus.questions[request.question].field.load(block) != request.value {
      fail Violation.unmet(request.question)
    }
  }

  block
}

fn locked_questions(menus: Menus) -> List<Size> {
  claim every index, question in menus.questions {
    if question.is_locked { result.has(index) }
  }

  claim every index in result {
    index < menus.questions.size and menus.questions[index].is_locked
  }

  var locked = List<Size>()
  for index, question in menus.questions {
    if question.is_locked { locked.push(index) }
  }

  locked
}
