// Stores the checksum, once the edits have been made.
//
// Questions may share the checksum's bits, so that can break a rule that the edits kept.
import ./effect
import ./field { Field }
import ./menus { Answer, Menus, Question }
import ./prerequisites
import ./rules
import ./sharing { Sharing }

// Each case has the index of the question that the checksum would wrong.
pub type Clash = changes_locked(Size) | unmet(Size) | not_in_effect(Size)

// Returns the block to write, given what the edits made of `start`.
pub fn finish(menus: Menus, start: [u8], requests: [Answer], take edited: List<u8>) -> List<u8> {
  proved require rules.is_safe_result(menus, start, requests, edited)

  // It refuses just the blocks that the checksum would spoil.
  spec sealed = rules.with_sum(menus, old edited)
  claim succeeds == rules.is_safe_result(menus, start, requests, sealed)
  claim if succeeds { result == sealed and rules.has_right_sum(menus, result) }

  if menus.checksum is none { return edited }
  end = with_sum(menus, edited)
  if first_clash(menus, start, requests, end) is some(clash) { fail clash }
  end
}

pub fn with_sum(menus: Menus, take block: List<u8>) -> List<u8> {
  claim result == rules.with_sum(menus, old block)
  claim rules.has_right_sum(menus, result)

  sum = menus.checksum else return block
  sum.field.store(edit block, sum.right_value(block))
  proof rules.own_bytes_add_nothing(sum, old block, block, sum.last + 1)
  block
}

// `end` has its checksum.
pub fn first_clash(menus: Menus, start: [u8], requests: [Answer], end: [u8]) -> Clash? {
  claim (result is none)
    == (rules.keeps_locked_bits(menus, start, end)
      and rules.holds_every_answer(menus, requests, end)
      and rules.are_in_effect(menus, requests, end))

  for index, question in menus.questions {
    if question.is_locked and not question.field.is_same_in(start, end) {
      return :changes_locked(index)
    }
  }

  for request in requests {
    if menus.questions[request.question].field.load(end) != request.value {
      return :unmet(request.question)
    }
  }

  :not_in_effect(try effect.first_ineffective(menus, requests, end))
}

// Whether the checksum would spoil every plan, and not just the one that was found. It tries each
// block that a plan might end with, and many that none could, unless there are more than the limit.
pub fn spoils_every_plan(menus: Menus, start: [u8], requests: [Answer], limit: Size) -> Bool {
  bits = open_bits(menus, start, requests)
  count = 2.checked_pow(bits.size) else return false
  if count > limit { return false }

  var block = copy start
  for request in requests {
    menus.questions[request.question].field.store(edit block, request.value)
  }

  for combination in 0..count {
    for place, bit in bits {
      Field { first_bit: bit, width: 1 }.store(edit block, u64((combination >> place) & 1))
    }

    block = with_sum(menus, block)
    if first_clash(menus, start, requests, block) is none { return false }
  }

  true
}

// Returns the bits that no request settles, and that some edit in a plan could change.
fn open_bits(menus: Menus, start: [u8], requests: [Answer]) -> List<Int> {
  sharing = Sharing.new(menus)
  var bits = Set<Int>()
  for index in prerequisites.editable_questions(menus, sharing, requests) {
    field = menus.questions[index].field
    for value in telling_values(menus.questions[index]) {
      bits.extend(field.changed_bits(start, value))
    }
  }

  for request in requests {
    field = menus.questions[request.question].field
    for bit in field.first_bit..field.end_bit() { bits.swap_remove(bit) }
  }

  bits.keys()
}

// Any bit that an allowed value sets is set in one of these, and likewise any that it clears.
fn telling_values(question: Question) -> List<u64> {
  match question.allowed {
    :options(options) => options.map(option => option.value)
    :range(range) => [0, u64.max_value() >> (range.high | 1).leading_zeros()]
  }
}
