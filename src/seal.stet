// Stores the checksum, once the edits have been made.
//
// Questions may share the checksum's bits, so that can break a rule that the edits kept, or meet a
// request that they couldn't. The first is refused here, and judge.stet allows for the second.
import ./effect
import ./menus { Answer, Menus }
import ./rules

// Each case has the index of the question that the checksum would wrong.
pub type Clash = changes_locked(Size) | unmet(Size) | not_in_effect(Size)

// Returns the block to write, given what the edits made of `start`.
pub fn finish(menus: Menus, start: [u8], requests: [Answer], take edited: List<u8>) -> List<u8> {
  proved require rules.is_safe_result(menus, start, requests, edited)

  // It refuses just the blocks that the checksum would spoil.
  spec sealed = rules.with_sum(menus, old edited)
  claim succeeds == rules.is_safe_result(menus, start, requests, sealed)
  claim if succeeds { result == sealed and rules.has_right_sum(menus, result) }

  if menus.checksum is none { return edited }
  end = with_sum(menus, edited)
  if first_clash(menus, start, requests, end) is some(clash) { fail clash }
  end
}

pub fn with_sum(menus: Menus, take block: List<u8>) -> List<u8> {
  claim result == rules.with_sum(menus, old block)
  claim rules.has_right_sum(menus, result)

  sum = menus.checksum else return block
  sum.field.store(edit block, sum.right_value(block))
  proof rules.own_bytes_add_nothing(sum, old block, block, sum.last + 1)
  block
}

// `end` has its checksum.
pub fn first_clash(menus: Menus, start: [u8], requests: [Answer], end: [u8]) -> Clash? {
  claim (result is none)
    == (rules.keeps_locked_bits(menus, start, end)
      and rules.holds_every_answer(menus, requests, end)
      and rules.are_in_effect(menus, requests, end))

  for index, question in menus.questions {
    if question.is_locked and not question.field.is_same_in(start, end) {
      return :changes_locked(index)
    }
  }

  for request in requests {
    if menus.questions[request.question].field.load(end) != request.value {
      return :unmet(request.question)
    }
  }

  :not_in_effect(try effect.first_ineffective(menus, requests, end))
}
