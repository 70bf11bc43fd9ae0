// Describes what a plan did to a block.
import ./effect
import ./menus { Answer, Menus }
import ./planner { Plan }
import ./rules
import ./wording

// `end` is the block that the plan makes of `start`.
pub data Run { menus: read Menus, start: [u8], end: [u8], requests: [Answer], plan: read Plan }

// What the user is told, before it's spelled out.
pub data Listing { edits: List<Edit>, others: List<Other>, bytes: List<Byte>, warnings: List<Text> }

// An extra edit has the question that it's needed for, and a requested one doesn't.
pub data Edit { answer: Answer, from: u64, needed_for: Size? }

// An answer that another question's edit changed or, if it equals `from`, a request that was kept.
pub data Other { answer: Answer, from: u64 }

pub data Byte { offset: Size, from: u8, to: u8 }

pub fn Run.listing(self) -> Listing {
  claim result.edits.map(row => row.answer) == @plan.edits
  claim rules.describes_edits(@menus, @start, @requests, @plan.edits, result.edits)
  claim rules.has_no_spare_edit(@menus, @start, @requests, @plan.edits) by {
    rules.listed_edits_are_needed(@menus, @start, @requests, @plan.edits, result.edits)
  }

  claim rules.lists_every_answer(@menus, @start, @plan.edits, result.others, @end)
  claim rules.lists_every_byte(@start, result.bytes, @end)

  requested = Set.of(@requests)
  Listing {
    edits: @edit_rows(requested),
    others: @other_answers(requested),
    bytes: @changed_bytes(),
    warnings: @warnings(requested),
  }
}

fn Run.edit_rows(self, requested: Set<Answer>) -> List<Edit> {
  proved require every answer: Answer { requested.has(answer) == @requests.has(answer) }
  claim rules.describes_edits(@menus, @start, @requests, @plan.edits, result)

  var block = copy @start, rows = List<Edit>()
  for at, change in @plan.edits {
    invariant block == rules.after(@menus, @start, @plan.edits[..at]) and rows.size == at
    invariant every done, row in rows {
      rules.describes_edit(@menus, @start, @requests, @plan.edits, done, row)
    }

    field = @menus.questions[change.question].field
    needed_for: Size? = if requested.has(change) {
      none
    } else {
      @needed_for(block, @plan.edits[at + 1..]) else panic("a plan needs each of its extra edits")
    }

    rows.push(Edit { answer: change, from: field.load(block), needed_for })
    field.store(edit block, change.value)
  }

  rows
}

// Returns the first question that can't be edited if only these edits follow, or else the first
// requested one that they don't leave in effect. That's all that an extra edit can be needed for,
// since it never has the last word on an answer.
fn Run.needed_for(self, before: [u8], edits: [Answer]) -> Size? {
  claim if result is some(index) { rules.lets_down(@menus, before, @requests, edits, index) }

  var block = copy before
  for at, change in edits {
    invariant block == rules.after(@menus, before, edits[..at])

    question = @menus.questions[change.question]
    if not @menus.is_available(question, block) { return change.question }
    question.field.store(edit block, change.value)
  }

  effect.first_ineffective(@menus, @requests, block)
}

// Lists the answers that another question's edit changed, and the requests that needed no edit.
fn Run.other_answers(self, requested: Set<Answer>) -> List<Other> {
  claim rules.lists_every_answer(@menus, @start, @plan.edits, result, @end)

  var last_entered = Map<Size, u64>(), rows = List<Other>()
  for at, change in @plan.edits {
    invariant every index: Size {
      last_entered.get(index) == rules.last_entered(@plan.edits[..at], index)
    }

    last_entered[change.question] = change.value
  }

  for index, question in @menus.questions {
    listed = last_entered.get(index) else question.field.load(@start)
    answer = Answer { question: index, value: question.field.load(@end) }
    if answer.value != listed or (not last_entered.has(index) and requested.has(answer)) {
      rows.push(Other { answer, from: listed })
    }
  }

  rows
}

fn Run.changed_bytes(self) -> List<Byte> {
  claim rules.lists_every_byte(@start, result, @end)

  var rows = List<Byte>()
  for offset, to in @end {
    if to != @start[offset] { rows.push(Byte { offset, from: @start[offset], to }) }
  }

  rows
}

fn Run.warnings(self, requested: Set<Answer>) -> List<Text> {
  var rows = List<Text>()
  for request in @requests {
    question = @menus.questions[request.question]
    if not @menus.is_available(question, @end) {
      needs = @menus.closed_gates_text(question, @end)
      rows.push("{question.name} has its answer but is hidden (shown when: {needs})")
    }
  }

  for question in @menus.questions {
    value = question.field.load(@end)
    is_new = value != question.field.load(@start) or not @menus.is_available(question, @start)
    if is_new and not question.allows(value) and @menus.is_available(question, @end) {
      rows.push("{question.name} now shows {question.value_text(value)}, which it doesn't allow")
    }
  }

  if not @plan.is_shortest and @plan.edits.any(change => not requested.has(change)) {
    rows.push("each extra edit is needed here, but another plan may have fewer")
  }

  rows
}

pub fn Listing.text(self, menus: Menus) -> Text {
  claim wording.spells_out(menus, self, result)

  var text = ""
  for at, row in @edits {
    invariant text == wording.edit_lines(menus, @edits[..at])

    text.add(row.line(menus))
  }

  for at, row in @others {
    invariant text == wording.edit_lines(menus, @edits) + wording.other_lines(menus, @others[..at])

    text.add(row.line(menus))
  }

  for row in @bytes { text.add(row.line()) }
  for warning in @warnings { text.add("warning   {warning}\n") }
  text + @summary()
}

fn Edit.line(self, menus: Menus) -> Text {
  claim result == wording.edit_line(menus, self)

  change = change_text(menus, @answer, @from)
  dependent = @needed_for else return "requested {change}\n"
  "extra     {change} (needed for {menus.questions[dependent].name})\n"
}

fn Other.line(self, menus: Menus) -> Text {
  claim result == wording.other_line(menus, self)

  if @from != @answer.value { return "shared    {change_text(menus, @answer, @from)}\n" }
  question = menus.questions[@answer.question]
  "kept      {question.name}: {question.value_text(@from)}\n"
}

fn Byte.line(self) -> Text {
  "byte      0x{@offset.hex(4)}: {Int(@from).hex(2)} -> {Int(@to).hex(2)}\n"
}

fn Listing.summary(self) -> Text {
  extra_count = @edits.count(row => row.needed_for is not none)
  "edits     {@edits.size - extra_count} requested and {extra_count} extra, with "
    + "{@bytes.size.with_noun("byte", "bytes")} changed\n"
}

fn change_text(menus: Menus, answer: Answer, from: u64) -> Text {
  question = menus.questions[answer.question]
  "{question.name}: {question.value_text(from)} -> {question.value_text(answer.value)}"
}
