// Makes a plan's edits on a block, one at a time, as someone in the setup menus would.
//
// Every block that's written comes from here. This shares nothing with the search's picture of the
// menus, so a mistake in the search can't break one of the rules that are claimed below.
import ./field { Field, bit_at }
import ./menus { Answer, Menus }
import ./rules

// Each case has the index of the question that the plan wronged.
pub type Violation = unavailable(Size) | not_allowed(Size) | changes_locked(Size) | unmet(Size)

pub fn apply(menus: Menus, start: [u8], requests: [Answer], edits: [Answer]) -> List<u8> {
  // Whatever is stored is one of the edits, and its question is available and allows it.
  claim before Field.store(field, block, value) {
    any change in edits {
      change.question < menus.questions.size
        and field == menus.questions[change.question].field
        and value == change.value
        and rules.is_shown(menus, menus.questions[change.question], block)
        and rules.is_allowed(menus.questions[change.question], value)
    }
  }

  claim if succeeds { is_safe_result(menus, start, requests, result) }

  locked = locked_questions(menus)
  var block = copy start
  for change in edits {
    invariant keeps_locked_bits(menus, start, block)
    invariant keeps_undescribed_bits(menus, start, block)

    question = menus.questions[change.question]
    if not menus.is_available(question, block) { fail Violation.unavailable(change.question) }
    if not question.allows(change.value) { fail Violation.not_allowed(change.question) }
    if question.is_locked { fail Violation.changes_locked(change.question) }
    question.field.store(edit block, change.value)
    for at, index in locked {
      invariant every checked in locked[..at] {
        is_kept(menus.questions[checked].field, start, block)
      }

      field = menus.questions[index].field
      if field.overlaps(question.field) and not field.is_same_in(start, block) {
        fail Violation.changes_locked(index)
      }
    }
  }

  for request in requests {
    if menus.questions[request.question].field.load(block) != request.value {
      fail Violation.unmet(request.question)
    }
  }

  block
}

fn locked_questions(menus: Menus) -> List<Size> {
  claim every index, question in menus.questions {
    if question.is_locked { result.has(index) }
  }

  var locked = List<Size>()
  for index, question in menus.questions {
    if question.is_locked { locked.push(index) }
  }

  locked
}

pub spec fn is_safe_result(menus: Menus, start: [u8], requests: [Answer], block: [u8]) -> Bool {
  block.size == start.size
    and holds_every_answer(menus, requests, block)
    and keeps_locked_bits(menus, start, block)
    and keeps_undescribed_bits(menus, start, block)
}

spec fn holds_every_answer(menus: Menus, requests: [Answer], block: [u8]) -> Bool {
  every request in requests {
    request.question < menus.questions.size
      and menus.questions[request.question].field.stores(block, request.value)
  }
}

spec fn keeps_locked_bits(menus: Menus, start: [u8], block: [u8]) -> Bool {
  every question in menus.questions {
    if question.is_locked { is_kept(question.field, start, block) }
  }
}

spec fn is_kept(field: Field, start: [u8], block: [u8]) -> Bool {
  every bit in field.first_bit..field.first_bit + field.width {
    bit_at(block, bit) == bit_at(start, bit)
  }
}

spec fn keeps_undescribed_bits(menus: Menus, start: [u8], block: [u8]) -> Bool {
  every bit in 0..8 * start.size {
    bit_at(block, bit) == bit_at(start, bit)
      or any question in menus.questions { question.field.covers(bit) }
  }
}
