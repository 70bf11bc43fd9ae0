// How the listing spells its edits and answers, for claims to use.
//
// As in rules.stet, nothing here runs or calls the code that it judges.
import ./listing { Edit, LeftOver, Listing, OtherAnswer, Sum }
import ./menus { Menus, Question }
import ./rules

// Whether the text begins with a line for each edit, in order, then one for each other answer, then
// one for each setting that's left over, and then one for the checksum if it changed.
pub spec fn spells_out(menus: Menus, listing: Listing, text: [u8]) -> Bool {
  answers = edit_lines(menus, listing.edits) + other_lines(menus, listing.others)
  (answers + left_lines(menus, listing.left) + sum_line(menus, listing.sum)).is_prefix_of(text)
}

pub spec fn edit_lines(menus: Menus, rows: [Edit]) -> [u8] {
  rows.flat_map(row => edit_line(menus, row))
}

pub spec fn other_lines(menus: Menus, rows: [OtherAnswer]) -> [u8] {
  rows.flat_map(row => other_line(menus, row))
}

pub spec fn left_lines(menus: Menus, rows: [LeftOver]) -> [u8] {
  rows.flat_map(row => left_line(menus, row))
}

pub spec fn edit_line(menus: Menus, row: Edit) -> [u8] {
  question = menus.questions.get(row.answer.question) else return []
  words = change(question, row.from, row.answer.value)
  if row.role is :restored { return "restored  ".bytes + words + "\n" }
  :extra(index) = row.role else return "requested ".bytes + words + "\n"
  dependent = menus.questions.get(index) else return []
  "extra     ".bytes + words + " (needed for " + dependent.name + ")\n"
}

pub spec fn other_line(menus: Menus, row: OtherAnswer) -> [u8] {
  match row {
    :shared(answer, from) => {
      question = menus.questions.get(answer.question) else return []
      "shared    ".bytes + change(question, from, answer.value) + "\n"
    }
    :kept(answer) => {
      question = menus.questions.get(answer.question) else return []
      "kept      ".bytes + question.name + ": " + word_for(question, answer.value) + "\n"
    }
  }
}

pub spec fn left_line(menus: Menus, row: LeftOver) -> [u8] {
  question = menus.questions.get(row.answer.question) else return []
  "left      ".bytes + change(question, row.original, row.answer.value) + "\n"
}

pub spec fn sum_line(menus: Menus, listed: Sum?) -> [u8] {
  row = listed else return []
  sum = menus.checksum else return []
  "checksum  ".bytes
    + sum.name
    + ": "
    + signed_decimal(row.from)
    + " -> "
    + signed_decimal(row.to)
    + "\n"
}

pub spec fn warning_line(warning: [u8]) -> [u8] { "warning   ".bytes + warning + "\n" }

pub spec fn warns_of_lost_effect(menus: Menus, start: [u8], warnings: [Text], end: [u8]) -> Bool {
  every index, question in menus.questions {
    if rules.goes_out_of_effect(menus, index, start, end) {
      any warning in warnings { warning.bytes == no_longer_in_effect(question) }
    }
  }
}

pub spec fn no_longer_in_effect(question: Question) -> [u8] {
  question.name.bytes + " is no longer in effect"
}

pub spec fn change(question: Question, from: u64, to: u64) -> [u8] {
  question.name.bytes + ": " + word_for(question, from) + " -> " + word_for(question, to)
}

pub spec fn word_for(question: Question, value: u64) -> [u8] {
  :options(options) = question.allowed else return signed_decimal(value)
  at = options.find_where(option => option.value == value)
    else return "raw(".bytes + signed_decimal(value) + ")"
  options[at].name.bytes
}
