// Describes what a plan did to a block.
import ./menus { Answer, Menus, Question }
import ./planner { Plan }

// `end` is the block that the plan makes of `start`.
pub data Run { menus: read Menus, start: [u8], end: [u8], requests: [Answer], plan: read Plan }

pub fn Run.listing(self) -> Text {
  requested = Set.of(@requests)
  extra_count = @plan.edits.count(change => not requested.has(change))
  changed_bytes = @changed_bytes()
  summary = "{@plan.edits.size - extra_count} requested and {extra_count} extra, with "
    + "{changed_bytes.size.with_noun("byte", "bytes")} changed"
  rows = @edit_rows(requested) + @other_answers(requested) + changed_bytes + @warnings(requested)
  rows.join("") + row("edits", summary)
}

fn row(label: Str, text: Str) -> Text { "{label.pad_end(9)} {text}\n" }

fn change_text(question: Question, from: u64, to: u64) -> Text {
  "{question.name}: {question.value_text(from)} -> {question.value_text(to)}"
}

fn Run.edit_rows(self, requested: Set<Answer>) -> List<Text> {
  var block = copy @start, rows = List<Text>()
  for at, change in @plan.edits {
    question = @menus.questions[change.question]
    text = change_text(question, question.field.load(block), change.value)
    if requested.has(change) {
      rows.push(row("requested", text))
    } else {
      dependent = @first_to_fail(block, @plan.edits[at + 1..])
        else panic("a plan needs each of its extra edits")
      rows.push(row("extra", "{text} (needed for {@menus.questions[dependent].name})"))
    }

    question.field.store(edit block, change.value)
  }

  rows
}

// Returns the first question that can't be edited, or else ends up wrong, if only these edits
// follow.
fn Run.first_to_fail(self, before: [u8], edits: [Answer]) -> Size? {
  var block = copy before
  for change in edits {
    question = @menus.questions[change.question]
    if not @menus.is_available(question, block) { return change.question }
    question.field.store(edit block, change.value)
  }

  @requests.first_where(
    request => @menus.questions[request.question].field.load(block) != request.value
  )?.question
}

// Lists the answers that another question's edit changed, and the requests that needed no edit.
fn Run.other_answers(self, requested: Set<Answer>) -> List<Text> {
  var last_entered = Map<Size, u64>(), rows = List<Text>()
  for change in @plan.edits { last_entered[change.question] = change.value }
  for index, question in @menus.questions {
    listed = last_entered.get(index) else question.field.load(@start)
    value = question.field.load(@end)
    if value != listed {
      rows.push(row("shared", change_text(question, listed, value)))
    } else if not last_entered.has(index) and requested.has(Answer { question: index, value }) {
      rows.push(row("kept", "{question.name}: {question.value_text(value)}"))
    }
  }

  rows
}

fn Run.changed_bytes(self) -> List<Text> {
  var rows = List<Text>()
  for offset, byte in @end {
    if byte != @start[offset] {
      rows.push(
        row("byte", "0x{offset.hex(4)}: {Int(@start[offset]).hex(2)} -> {Int(byte).hex(2)}")
      )
    }
  }

  rows
}

fn Run.warnings(self, requested: Set<Answer>) -> List<Text> {
  var rows = List<Text>()
  for request in @requests {
    question = @menus.questions[request.question]
    if not @menus.is_available(question, @end) {
      needs = @menus.closed_gates_text(question, @end)
      rows.push(
        row("warning", "{question.name} has its answer but is hidden (shown when: {needs})")
      )
    }
  }

  for question in @menus.questions {
    value = question.field.load(@end)
    is_new = value != question.field.load(@start) or not @menus.is_available(question, @start)
    if is_new and not question.allows(value) and @menus.is_available(question, @end) {
      rows.push(row("warning", "{question.name} now shows {value}, which it doesn't allow"))
    }
  }

  if not @plan.is_shortest and @plan.edits.any(change => not requested.has(change)) {
    rows.push(row("warning", "each extra edit is needed here, but another plan may have fewer"))
  }

  rows
}
