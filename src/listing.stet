// Describes what a plan did to a block.
import ./effect
import ./menus { Answer, Menus }
import ./put_back { Move }
import ./rules
import ./sharing { Sharing }
import ./wording

// `end` is the block that the moves make of `start`, with its checksum stored.
pub data Run {
  menus: read Menus,
  start: [u8],
  end: [u8],
  requests: [Answer],
  moves: [Move],
  is_shortest: Bool,
  puts_back: Bool = false,
}

// What the user is told, before it's spelled out.
pub data Listing {
  edits: List<Edit>,
  others: List<OtherAnswer>,
  left: List<LeftOver>,
  sum: Sum?,  // the checksum, if it changed
  bytes: List<Byte>,
  warnings: List<Text>,
  puts_back: Bool,
}

pub data Edit { answer: Answer, from: u64, role: Role }
pub type Role = requested | extra(needed_for: Size) | restored

// An answer that no edit of its own accounts for.
pub type OtherAnswer =
  | shared(answer: Answer, from: u64)  // it changed through shared bits, after any edits of its own
  | kept(Answer)                       // it's a request that needed no edit

// A setting that's left over.
pub data LeftOver { answer: Answer, original: u64 }

pub data Sum { from: u64, to: u64 }
pub data Byte { offset: Size, from: u8, to: u8 }

pub fn Run.listing(self) -> Listing {
  spec edits = @moves.map(move => move.answer)
  claim result.edits.map(row => row.answer) == edits
  claim rules.planned_answers(result.edits) == rules.planned(@moves)
  claim rules.describes_edits(@menus, @start, @requests, edits, result.edits, @end)
  claim rules.has_no_spare_edit(@menus, @start, @requests, rules.planned(@moves))
  claim rules.explains_edits(
    @menus,
    @start,
    @requests,
    rules.planned(@moves),
    rules.planned_roles(result.edits),
  )

  claim rules.lists_every_answer(@menus, @start, edits, result.others, @end)
  claim rules.lists_the_sum(@menus, @start, result.sum, @end)
  claim rules.lists_every_byte(@start, result.bytes, @end)
  claim wording.warns_of_lost_effect(@menus, @start, result.warnings, @end)
  claim if @puts_back {
    rules.lists_what_is_left(@menus, @start, @requests, edits, result.left, @end)
  }

  requested = Set.of(@requests)
  answers = @moves.map(move => move.answer)
  planned = @moves.filter(move => not move.is_restored).map(move => move.answer)
  Listing {
    edits: @edit_rows(@roles(planned, requested)),
    others: @other_answers(answers, requested),
    left: if @puts_back { @left_over(answers) } else { [] },
    sum: @changed_sum(),
    bytes: @changed_bytes(),
    warnings: @warnings(requested),
    puts_back: @puts_back,
  }
}

// `roles` has one for each move that isn't a restore.
fn Run.edit_rows(self, roles: [Role]) -> List<Edit> {
  proved require roles.size == rules.planned(@moves).size
  proved require every role in roles { role is not :restored }

  spec edits = @moves.map(move => move.answer)
  claim result.map(row => row.answer) == edits
  claim rules.planned_answers(result) == rules.planned(@moves)
  claim rules.planned_roles(result) == roles
  claim rules.describes_edits(@menus, @start, @requests, edits, result, @end)

  var block = copy @start, rows = List<Edit>(), planned_count = 0
  for at, move in @moves {
    invariant block == rules.after(@menus, @start, edits[..at]) and rows.size == at
    invariant planned_count == rules.planned(@moves[..at]).size and planned_count <= roles.size
    invariant rules.planned_answers(rows) == rules.planned(@moves[..at])
    invariant rules.planned_roles(rows) == roles[..planned_count]
    invariant every done, row in rows {
      rules.describes_edit(@menus, @start, @requests, edits, done, row, @end)
    }

    field = @menus.questions[move.answer.question].field
    role: Role = if move.is_restored { :restored } else { roles[planned_count] }
    if move.is_restored and not @is_back(move.answer) { panic("a restore has to stay in place") }
    if not move.is_restored { planned_count += 1 }
    rows.push(Edit { answer: move.answer, from: field.load(block), role })
    field.store(edit block, move.answer.value)
  }

  rows
}

// Whether an unrequested question both starts and ends with this answer. The checksum is stored
// last, so it may change the answer again if it shares the question's bits.
fn Run.is_back(self, answer: Answer) -> Bool {
  field = @menus.questions[answer.question].field
  field.load(@start) == answer.value
    and (field.load(@end) == answer.value or @menus.is_under_the_sum(field))
    and @requests.all(request => request.question != answer.question)
}

// Says why the search made each of its edits. Restores are added afterwards, and play no part.
fn Run.roles(self, edits: [Answer], requested: Set<Answer>) -> List<Role> {
  proved require every answer: Answer { requested.has(answer) == @requests.has(answer) }
  claim rules.explains_edits(@menus, @start, @requests, edits, result)
  claim rules.has_no_spare_edit(@menus, @start, @requests, edits) by {
    rules.listed_edits_are_needed(@menus, @start, @requests, edits, result)
  }

  var block = copy @start, roles = List<Role>()
  for at, change in edits {
    invariant block == rules.after(@menus, @start, edits[..at]) and roles.size == at

    if requested.has(change) {
      roles.push(:requested)
    } else {
      index = @needed_for(block, edits[at + 1..]) else panic("a plan needs each of its extra edits")
      roles.push(:extra(index))
    }

    @menus.questions[change.question].field.store(edit block, change.value)
  }

  roles
}

// Returns the first question that can't be edited if only these edits follow, or else the first
// requested one that they don't leave in effect. That's all that an extra edit can be needed for,
// since it never has the last word on an answer.
fn Run.needed_for(self, before: [u8], edits: [Answer]) -> Size? {
  claim if result is some(index) { rules.lets_down(@menus, before, @requests, edits, index) }

  var block = copy before
  for at, change in edits {
    invariant block == rules.after(@menus, before, edits[..at])

    question = @menus.questions[change.question]
    if not @menus.is_available(question, block) { return change.question }
    question.field.store(edit block, change.value)
  }

  effect.first_ineffective(@menus, @requests, block)
}

// Lists the answers that another question's edit changed, and the requests that needed no edit.
fn Run.other_answers(self, edits: [Answer], requested: Set<Answer>) -> List<OtherAnswer> {
  claim rules.lists_every_answer(@menus, @start, edits, result, @end)

  var last_entered = Map<Size, u64>(), rows = List<OtherAnswer>()
  for at, change in edits {
    invariant every index: Size {
      last_entered.get(index) == rules.last_entered(edits[..at], index)
    }

    last_entered[change.question] = change.value
  }

  for index, question in @menus.questions {
    listed = last_entered.get(index) else question.field.load(@start)
    answer = Answer { question: index, value: question.field.load(@end) }
    if answer.value != listed {
      rows.push(:shared(answer, listed))
    } else if not last_entered.has(index) and requested.has(answer) {
      rows.push(:kept(answer))
    }
  }

  rows
}

fn Run.left_over(self, edits: [Answer]) -> List<LeftOver> {
  claim rules.lists_what_is_left(@menus, @start, @requests, edits, result, @end)

  requested = Set.of(@requests.map(request => request.question))
  edited = Set.of(edits.map(change => change.question))
  var rows = List<LeftOver>()
  for index, question in @menus.questions {
    if requested.has(index) or not edited.has(index) { continue }
    (original, value) = (question.field.load(@start), question.field.load(@end))
    if value != original {
      rows.push(LeftOver { answer: Answer { question: index, value }, original })
    }
  }

  rows
}

fn Run.changed_sum(self) -> Sum? {
  sum = try @menus.checksum
  (from, to) = (sum.field.load(@start), sum.field.load(@end))
  if from == to { none } else { Sum { from, to } }
}

fn Run.changed_bytes(self) -> List<Byte> {
  claim rules.lists_every_byte(@start, result, @end)

  var rows = List<Byte>()
  for offset, to in @end {
    if to != @start[offset] { rows.push(Byte { offset, from: @start[offset], to }) }
  }

  rows
}

fn Run.warnings(self, requested: Set<Answer>) -> List<Text> {
  claim wording.warns_of_lost_effect(@menus, @start, result, @end)

  @wrong_sum_warnings()
    + @hidden_answer_warnings()
    + @stray_value_warnings()
    + @effect_warnings()
    + @longer_plan_warnings(requested)
}

fn Run.wrong_sum_warnings(self) -> List<Text> {
  sum = @menus.checksum else return []
  (stored, right) = (sum.field.load(@start), sum.right_value(@start))
  if stored == right { return [] }
  ["{sum.name} was wrong in the starting block: {stored}, not {right}"]
}

fn Run.hidden_answer_warnings(self) -> List<Text> {
  var rows = List<Text>()
  for request in @requests {
    question = @menus.questions[request.question]
    if not @menus.is_available(question, @end) {
      shown_when = @menus.closed_gates_text(question, @end)
      rows.push("{question.name} has its answer but is hidden (shown when: {shown_when})")
    }
  }

  rows
}

// Warns of each value that a question shows and doesn't allow, unless it did so at the start.
fn Run.stray_value_warnings(self) -> List<Text> {
  var rows = List<Text>()
  for question in @menus.questions {
    value = question.field.load(@end)
    is_new = value != question.field.load(@start) or not @menus.is_available(question, @start)
    if is_new and not question.allows(value) and @menus.is_available(question, @end) {
      rows.push("{question.name} now shows {question.value_text(value)}, which it doesn't allow")
    }
  }

  rows
}

// Warns of the settings that the firmware stops acting on. Of those that it starts to act on, it
// warns of the unrequested ones that are locked, or may hold another question's answer.
fn Run.effect_warnings(self) -> List<Text> {
  claim wording.warns_of_lost_effect(@menus, @start, result, @end)

  (before, after) = (effect.by_question(@menus, @start), effect.by_question(@menus, @end))
  requested = Set.of(@requests.map(request => request.question))
  sharing = Sharing.new(@menus)
  var rows = List<Text>()
  for index, question in @menus.questions {
    if before[index] and not after[index] { rows.push("{question.name} is no longer in effect") }
    if before[index] or not after[index] or requested.has(index) { continue }
    if question.is_locked or sharing.questions_on(question.field).any(other => other != index) {
      answer = question.value_text(question.field.load(@end))
      rows.push("{question.name} is now in effect, as {answer}")
    }
  }

  rows
}

fn Run.longer_plan_warnings(self, requested: Set<Answer>) -> List<Text> {
  if @is_shortest or @moves.all(move => requested.has(move.answer)) { return [] }
  ["each extra edit is needed here, but another plan may have fewer"]
}

pub fn Listing.text(self, menus: Menus) -> Text {
  claim wording.spells_out(menus, self, result)
  claim every warning in @warnings { result.bytes.contains(wording.warning_line(warning)) }

  var text = ""
  for at, row in @edits {
    invariant text == wording.edit_lines(menus, @edits[..at])

    text.add(row.line(menus))
  }

  for at, row in @others {
    invariant text == wording.edit_lines(menus, @edits) + wording.other_lines(menus, @others[..at])

    text.add(row.line(menus))
  }

  for at, row in @left {
    invariant text
      == wording.edit_lines(menus, @edits)
        + wording.other_lines(menus, @others)
        + wording.left_lines(menus, @left[..at])

    text.add(row.line(menus))
  }

  if @sum is some(row) { text.add(row.line(menus)) }
  for row in @bytes { text.add(row.line()) }
  for warning in @warnings { text.add("warning   {warning}\n") }
  text + @summary()
}

fn Edit.line(self, menus: Menus) -> Text {
  claim result == wording.edit_line(menus, self)

  change = change_text(menus, @answer, @from)
  match @role {
    :requested => "requested {change}\n"
    :extra(dependent) => "extra     {change} (needed for {menus.questions[dependent].name})\n"
    :restored => "restored  {change}\n"
  }
}

fn OtherAnswer.line(self, menus: Menus) -> Text {
  claim result == wording.other_line(menus, self)

  match self {
    :shared(answer, from) => "shared    {change_text(menus, answer, from)}\n"
    :kept(answer) => {
      question = menus.questions[answer.question]
      "kept      {question.name}: {question.value_text(answer.value)}\n"
    }
  }
}

fn LeftOver.line(self, menus: Menus) -> Text {
  claim result == wording.left_line(menus, self)

  "left      {change_text(menus, @answer, @original)}\n"
}

fn Sum.line(self, menus: Menus) -> Text {
  claim result == wording.sum_line(menus, self)

  sum = menus.checksum else panic("only a declared checksum is listed")
  "checksum  {sum.name}: {@from} -> {@to}\n"
}

fn Byte.line(self) -> Text {
  "byte      0x{@offset.hex(4)}: {Int(@from).hex(2)} -> {Int(@to).hex(2)}\n"
}

fn Listing.summary(self) -> Text {
  requested = @edits.count(row => row.role is :requested)
  extra = @edits.count(row => row.role is :extra(_))
  counts = if @puts_back {
    "{requested} requested, {extra} extra and {@edits.count(row => row.role is :restored)} restored"
  } else {
    "{requested} requested and {extra} extra"
  }

  "edits     {counts}, with {@bytes.size.with_noun("byte", "bytes")} changed\n"
}

fn change_text(menus: Menus, answer: Answer, from: u64) -> Text {
  question = menus.questions[answer.question]
  "{question.name}: {question.value_text(from)} -> {question.value_text(answer.value)}"
}
