// What the rules in SPEC.md and NOTES.md mean, for claims to use.
//
// Nothing here runs, and nothing here calls the code that it judges. Keep it that way, or one slip
// would change both.
import ./checksum { Checksum }
import ./field { Field, bit_at }
import ./listing { Byte, Edit, LeftOver, Listing, OtherAnswer, Role, Sum }
import ./menus { Answer, Condition, Menus, Question, Range }
import ./put_back { Move }

// Whether `left SYMBOL right` is true, for a symbol as it's written in a menu file.
pub spec fn compares(left: Int, symbol: Str, right: Int) -> Bool {
  if left < right { return symbol == "<" or symbol == "<=" or symbol == "!=" }
  if left > right { return symbol == ">" or symbol == ">=" or symbol == "!=" }
  symbol == "==" or symbol == "<=" or symbol == ">="
}

pub spec fn is_true(condition: Condition, block: [u8]) -> Bool {
  match condition {
    :compare(_, field, relation, value) => compares(field.number_in(block), relation.symbol, value)
    :opposite(inner) => not is_true(inner, block)
    :all_of(parts) => every part in parts { is_true(part, block) }
    :any_of(parts) => any part in parts { is_true(part, block) }
  }
}

// A question is shown while its own condition and those of the menus around it are all true.
pub spec fn is_shown(menus: Menus, question: Question, block: [u8]) -> Bool {
  every gate in question.gates {
    gate < menus.gates.size and is_true(menus.gates[gate].condition, block)
  }
}

// A question is in effect when all of its `needs` conditions are true.
pub spec fn is_in_effect(menus: Menus, index: Int, block: [u8]) -> Bool {
  question = menus.questions.get(index) else return false
  every need in question.needs { meets_need(menus, need, block) }
}

// `need` is an index in Menus.need_gates.
pub spec fn meets_need(menus: Menus, need: Int, block: [u8]) -> Bool {
  decreases (max(need, 0), 1, 0)

  number = menus.need_gates.get(need) else return false
  gate = menus.gates.get(number) else return false
  is_true_in_effect(menus, gate.condition, need, block)
}

// Like `is_true`, but a comparison is true only if the question that it names is in effect too.
// That question's needs are earlier than `need`, or the menus would have been refused for a loop.
pub spec fn is_true_in_effect(menus: Menus, condition: Condition, need: Int, block: [u8]) -> Bool {
  decreases (max(need, 0), 0, depth(condition))

  match condition {
    :compare(index, _, _, _) => is_true(condition, block)
      and index < menus.questions.size
      and every earlier in menus.questions[index].needs {
        earlier < need and meets_need(menus, earlier, block)
      }
    :opposite(inner) => not is_true_in_effect(menus, inner, need, block)
    :all_of(parts) => every part in parts { is_true_in_effect(menus, part, need, block) }
    :any_of(parts) => any part in parts { is_true_in_effect(menus, part, need, block) }
  }
}

spec fn depth(condition: Condition) -> Int {
  claim result >= 0

  match condition {
    :compare(_, _, _, _) => 0
    :opposite(inner) => 1 + depth(inner)
    :all_of(parts) | :any_of(parts) => 1 + parts.sum(part => depth(part))
  }
}

pub spec fn are_in_effect(menus: Menus, requests: [Answer], block: [u8]) -> Bool {
  every request in requests { is_in_effect(menus, request.question, block) }
}

pub spec fn goes_out_of_effect(menus: Menus, index: Int, start: [u8], end: [u8]) -> Bool {
  is_in_effect(menus, index, start) and not is_in_effect(menus, index, end)
}

// Whether this is the first question in the profile that isn't in effect.
pub spec fn is_first_ineffective(
  menus: Menus,
  requests: [Answer],
  block: [u8],
  index: Int,
) -> Bool {
  any at, request in requests {
    request.question == index
      and not is_in_effect(menus, index, block)
      and are_in_effect(menus, requests[..at], block)
  }
}

// Whether some whole number of steps up from the low end lands on the value, within the range.
pub spec fn is_on_a_step(range: Range, value: u64) -> Bool {
  value <= range.high and any steps: u64 { value == range.low + steps * range.step }
}

pub spec fn is_allowed(question: Question, value: u64) -> Bool {
  match question.allowed {
    :options(options) => any option in options { option.value == value }
    :range(range) => is_on_a_step(range, value)
  }
}

// Each request is for a value that its question allows, and no question has two.
pub spec fn is_profile(menus: Menus, requests: [Answer]) -> Bool {
  every at, request in requests {
    request.question < menus.questions.size
      and is_allowed(menus.questions[request.question], request.value)
      and every earlier in 0..at { requests[earlier].question != request.question }
  }
}

// The block after these edits, whether or not they could be made.
pub spec fn after(menus: Menus, start: [u8], edits: [Answer]) -> [u8] {
  claim result.size == start.size

  change = edits.last() else return start
  block = after(menus, start, edits[..edits.size - 1])
  question = menus.questions.get(change.question) else return block
  question.field.written(block, change.value)
}

// Whether someone in the menus could make the edit at this position, after those before it.
pub spec fn can_make(menus: Menus, start: [u8], edits: [Answer], at: Int) -> Bool {
  change = edits.get(at) else return false
  question = menus.questions.get(change.question) else return false
  is_shown(menus, question, after(menus, start, edits[..at]))
    and is_allowed(question, change.value)
    and not question.is_locked
    and keeps_locked_bits(menus, start, after(menus, start, edits[..at + 1]))
}

pub spec fn is_plan(menus: Menus, start: [u8], requests: [Answer], edits: [Answer]) -> Bool {
  (every at in 0..edits.size { can_make(menus, start, edits, at) })
    and holds_every_answer(menus, requests, after(menus, start, edits))
    and are_in_effect(menus, requests, after(menus, start, edits))
    and enters_every_answer(menus, start, requests, edits)
}

// No extra edit has the last word on a bit of a requested question.
pub spec fn enters_every_answer(
  menus: Menus,
  start: [u8],
  requests: [Answer],
  edits: [Answer],
) -> Bool {
  every request in requests {
    every bit: Int {
      if is_place_of(menus, request, bit) { not is_owed(menus, start, requests, edits, bit) }
    }
  }
}

// Whether an extra edit changes the bit, and no later requested edit enters it.
pub spec fn is_owed(
  menus: Menus,
  start: [u8],
  requests: [Answer],
  edits: [Answer],
  bit: Int,
) -> Bool {
  any at, change in edits {
    not requests.has(change)
      and bit_at(after(menus, start, edits[..at]), bit)
        != bit_at(after(menus, start, edits[..at + 1]), bit)
      and not any later in at + 1..edits.size {
        requests.has(edits[later]) and is_place_of(menus, edits[later], bit)
      }
  }
}

// Whether the place of the answer's question includes the bit.
pub spec fn is_place_of(menus: Menus, answer: Answer, bit: Int) -> Bool {
  answer.question < menus.questions.size and menus.questions[answer.question].field.covers(bit)
}

pub spec fn is_safe_result(menus: Menus, start: [u8], requests: [Answer], block: [u8]) -> Bool {
  block.size == start.size
    and holds_every_answer(menus, requests, block)
    and are_in_effect(menus, requests, block)
    and keeps_locked_bits(menus, start, block)
    and keeps_undescribed_bits(menus, start, block)
}

pub spec fn holds_every_answer(menus: Menus, requests: [Answer], block: [u8]) -> Bool {
  every request in requests {
    request.question < menus.questions.size
      and menus.questions[request.question].field.stores(block, request.value)
  }
}

pub spec fn keeps_locked_bits(menus: Menus, start: [u8], block: [u8]) -> Bool {
  every question in menus.questions {
    if question.is_locked { is_kept(question.field, start, block) }
  }
}

pub spec fn is_kept(field: Field, start: [u8], block: [u8]) -> Bool {
  every bit in field.first_bit..field.first_bit + field.width {
    bit_at(block, bit) == bit_at(start, bit)
  }
}

pub spec fn keeps_undescribed_bits(menus: Menus, start: [u8], block: [u8]) -> Bool {
  every bit in 0..8 * start.size {
    bit_at(block, bit) == bit_at(start, bit)
      or (menus.checksum is some(sum) and sum.field.covers(bit))
      or any question in menus.questions { question.field.covers(bit) }
  }
}

pub spec fn has_right_sum(menus: Menus, block: [u8]) -> Bool {
  sum = menus.checksum else return true
  sum.field.number_in(block) == right_sum(sum, block)
}

// The block once its checksum, if it has one, is stored.
pub spec fn with_sum(menus: Menus, block: [u8]) -> [u8] {
  sum = menus.checksum else return block
  sum.field.written(block, u64(right_sum(sum, block)))
}

// The sum of the bytes in the checksum's range, leaving out its own, and cut down to its width.
pub spec fn right_sum(sum: Checksum, block: [u8]) -> Int {
  total = total_before(sum, block, sum.last + 1)
  if sum.field.width == 16 { total % 65536 } else { total % 256 }
}

pub spec fn total_before(sum: Checksum, block: [u8], end: Int) -> Int {
  claim result >= 0

  if end <= sum.first { return 0 }
  offset = end - 1
  total_before(sum, block, offset)
    + if sum.field.covers(8 * offset) { 0 } else { Int(block.get(offset) else 0) }
}

// The edits that aren't restores, in their order.
pub spec fn planned(moves: [Move]) -> [Answer] {
  moves.filter(move => not move.is_restored).map(move => move.answer)
}

// The same, of a listing's rows.
pub spec fn planned_answers(rows: [Edit]) -> [Answer] {
  rows.filter(row => row.role is not :restored).map(row => row.answer)
}

pub spec fn planned_roles(rows: [Edit]) -> [Role] {
  rows.filter(row => row.role is not :restored).map(row => row.role)
}

pub spec fn describes_edits(
  menus: Menus,
  start: [u8],
  requests: [Answer],
  edits: [Answer],
  rows: [Edit],
  end: [u8],
) -> Bool {
  rows.size == edits.size
    and every at, row in rows { describes_edit(menus, start, requests, edits, at, row, end) }
}

// The row has the edit and the value that it replaces. If it's called a restore, it enters the
// answer that an unrequested question starts with, and ends with unless the checksum is on its
// bits.
pub spec fn describes_edit(
  menus: Menus,
  start: [u8],
  requests: [Answer],
  edits: [Answer],
  at: Int,
  row: Edit,
  end: [u8],
) -> Bool {
  change = edits.get(at) else return false
  question = menus.questions.get(change.question) else return false
  row.answer == change
    and row.from == question.field.number_in(after(menus, start, edits[..at]))
    and if row.role is :restored {
      not is_requested(requests, change.question)
        and change.value == question.field.number_in(start)
        and (change.value == question.field.number_in(end)
          or is_under_the_sum(menus, question.field))
    }
}

pub spec fn is_under_the_sum(menus: Menus, field: Field) -> Bool {
  sum = menus.checksum else return false
  max(sum.field.first_bit, field.first_bit)
    < min(sum.field.first_bit + sum.field.width, field.first_bit + field.width)
}

pub spec fn is_requested(requests: [Answer], index: Int) -> Bool {
  any request in requests { request.question == index }
}

pub spec fn explains_edits(
  menus: Menus,
  start: [u8],
  requests: [Answer],
  edits: [Answer],
  roles: [Role],
) -> Bool {
  roles.size == edits.size
    and every at, role in roles { explains_edit(menus, start, requests, edits, at, role) }
}

// Unless the profile asked for the edit, it's for a question that would be let down without it.
pub spec fn explains_edit(
  menus: Menus,
  start: [u8],
  requests: [Answer],
  edits: [Answer],
  at: Int,
  role: Role,
) -> Bool {
  change = edits.get(at) else return false
  match role {
    :requested => requests.has(change)
    :extra(index) => not requests.has(change)
      and lets_down(menus, after(menus, start, edits[..at]), requests, edits[at + 1..], index)
    :restored => false
  }
}

// Whether these edits find the question hidden. If they find none hidden, whether it's the first in
// the profile that they don't leave in effect.
pub spec fn lets_down(
  menus: Menus,
  start: [u8],
  requests: [Answer],
  edits: [Answer],
  index: Int,
) -> Bool {
  finds_hidden(menus, start, edits, index)
    or ((every change in edits { not finds_hidden(menus, start, edits, change.question) })
      and is_first_ineffective(menus, requests, after(menus, start, edits), index))
}

// Whether one of these edits would find the question hidden.
pub spec fn finds_hidden(menus: Menus, start: [u8], edits: [Answer], index: Int) -> Bool {
  question = menus.questions.get(index) else return false
  any at, change in edits {
    change.question == index and not is_shown(menus, question, after(menus, start, edits[..at]))
  }
}

// No extra edit could just be left out.
pub spec fn has_no_spare_edit(
  menus: Menus,
  start: [u8],
  requests: [Answer],
  edits: [Answer],
) -> Bool {
  every at, change in edits {
    requests.has(change) or not is_plan(menus, start, requests, edits.without(at))
  }
}

pub spec fn last_entered(edits: [Answer], question: Int) -> u64? {
  change = edits.last() else return none
  if change.question == question { return change.value }
  last_entered(edits[..edits.size - 1], question)
}

// What a reader of just the edits would take a question's answer to be.
pub spec fn apparent_answer(menus: Menus, start: [u8], edits: [Answer], index: Int) -> Int {
  question = menus.questions.get(index) else return 0
  if last_entered(edits, index) is some(value) { value } else { question.field.number_in(start) }
}

// Wherever the edits alone would mislead a reader, a `shared` row has the answer. The rows are
// true.
pub spec fn lists_every_answer(
  menus: Menus,
  start: [u8],
  edits: [Answer],
  rows: [OtherAnswer],
  end: [u8],
) -> Bool {
  is_complete = every index, question in menus.questions {
    question.field.number_in(end) == apparent_answer(menus, start, edits, index)
      or any row in rows { row is :shared(answer, _) and answer.question == index }
  }

  is_complete and every row in rows { describes_answer(menus, start, edits, row, end) }
}

// The row has the final answer. It's `shared` just when that isn't the apparent one.
pub spec fn describes_answer(
  menus: Menus,
  start: [u8],
  edits: [Answer],
  row: OtherAnswer,
  end: [u8],
) -> Bool {
  (answer, from) = match row {
    :shared(changed, earlier) => (changed, earlier)
    :kept(same) => (same, same.value)
  }

  answer.question < menus.questions.size
    and answer.value == menus.questions[answer.question].field.number_in(end)
    and from == apparent_answer(menus, start, edits, answer.question)
    and (row is :shared(_, _)) == (from != answer.value)
}

// It isn't requested, an edit was made at it, and it ends with another answer than it started with.
pub spec fn is_left_over(
  menus: Menus,
  start: [u8],
  requests: [Answer],
  edits: [Answer],
  index: Int,
  end: [u8],
) -> Bool {
  question = menus.questions.get(index) else return false
  not is_requested(requests, index)
    and (any change in edits { change.question == index })
    and question.field.number_in(end) != question.field.number_in(start)
}

// There's a true row for each setting that's left over, in the menus' order, and for no other.
pub spec fn lists_what_is_left(
  menus: Menus,
  start: [u8],
  requests: [Answer],
  edits: [Answer],
  rows: [LeftOver],
  end: [u8],
) -> Bool {
  is_complete = every index in 0..menus.questions.size {
    if is_left_over(menus, start, requests, edits, index, end) {
      any row in rows { row.answer.question == index }
    }
  }

  is_in_order = every at in 1..rows.size { rows[at - 1].answer.question < rows[at].answer.question }
  is_complete and is_in_order and every row in rows {
    is_left_over(menus, start, requests, edits, row.answer.question, end)
      and row.original == menus.questions[row.answer.question].field.number_in(start)
      and row.answer.value == menus.questions[row.answer.question].field.number_in(end)
  }
}

// There's a true row for the checksum just when it changed.
pub spec fn lists_the_sum(menus: Menus, start: [u8], listed: Sum?, end: [u8]) -> Bool {
  sum = menus.checksum else return listed is none
  row = listed else return sum.field.number_in(start) == sum.field.number_in(end)
  row.from == sum.field.number_in(start)
    and row.to == sum.field.number_in(end)
    and row.from != row.to
}

pub spec fn lists_every_byte(start: [u8], rows: [Byte], end: [u8]) -> Bool {
  is_complete = every offset, byte in end {
    start.get(offset) == byte or any row in rows { row.offset == offset }
  }

  is_complete and every row in rows {
    start.get(row.offset) == row.from and end.get(row.offset) == row.to and row.from != row.to
  }
}

// Someone who made the listed edits by hand could make each of them, and would end with this block
// once they had stored its checksum.
pub spec fn is_true_listing(
  menus: Menus,
  start: [u8],
  requests: [Answer],
  listing: Listing,
  block: [u8],
) -> Bool {
  edits = listing.edits.map(row => row.answer)
  searched = planned_answers(listing.edits)
  is_plan(menus, start, requests, edits)
    and block == with_sum(menus, after(menus, start, edits))
    and describes_edits(menus, start, requests, edits, listing.edits, block)
    and explains_edits(menus, start, requests, searched, planned_roles(listing.edits))
    and has_no_spare_edit(menus, start, requests, searched)
    and lists_every_answer(menus, start, edits, listing.others, block)
    and lists_the_sum(menus, start, listing.sum, block)
    and lists_every_byte(start, listing.bytes, block)
}

// This is why storing a checksum inside its own range leaves it right.
pub proof fn own_bytes_add_nothing(sum: Checksum, first: [u8], second: [u8], end: Int) {
  require first.size == second.size
  require every offset, byte in first { sum.field.covers(8 * offset) or byte == second[offset] }
  claim total_before(sum, first, end) == total_before(sum, second, end)

  if end > sum.first { own_bytes_add_nothing(sum, first, second, end - 1) }
}

// What's owed after some edits follows from what was owed before the last of them.
pub proof fn one_more_edit(menus: Menus, start: [u8], requests: [Answer], edits: [Answer]) {
  require edits.size > 0

  spec earlier = edits[..edits.size - 1]
  spec change = edits[edits.size - 1]
  claim every bit: Int {
    was_owed = is_owed(menus, start, requests, earlier, bit)
    is_owed(menus, start, requests, edits, bit)
      == if requests.has(change) {
        was_owed and not is_place_of(menus, change, bit)
      } else {
        was_owed
          or bit_at(after(menus, start, earlier), bit) != bit_at(after(menus, start, edits), bit)
      }
  }
}

pub proof fn listed_edits_are_needed(
  menus: Menus,
  start: [u8],
  requests: [Answer],
  edits: [Answer],
  roles: [Role],
) {
  require explains_edits(menus, start, requests, edits, roles)
  claim has_no_spare_edit(menus, start, requests, edits)

  prove every at, change in edits {
    requests.has(change) or not is_plan(menus, start, requests, edits.without(at))
  } by {
    if roles[at] is :extra(index) {
      wrong_ending_is_no_plan(menus, start, requests, edits[..at], edits[at + 1..], index)
    }
  }
}

proof fn wrong_ending_is_no_plan(
  menus: Menus,
  start: [u8],
  requests: [Answer],
  first: [Answer],
  rest: [Answer],
  index: Int,
) {
  require lets_down(menus, after(menus, start, first), requests, rest, index)
  claim not is_plan(menus, start, requests, first + rest)

  edits_can_pause(menus, start, first, rest)
}

proof fn edits_can_pause(menus: Menus, start: [u8], first: [Answer], rest: [Answer]) {
  claim after(menus, start, first + rest) == after(menus, after(menus, start, first), rest)

  if rest.size > 0 { edits_can_pause(menus, start, first, rest[..rest.size - 1]) }
}
