// Reads a profile, which has a line such as `SataMode = RAID` for each requested answer.
import ./conditions
import ./lines { Line }
import ./menus { Answer, Menus, Question }
import ./rules

pub fn parse(text: Str, menus: Menus) -> List<Answer> {
  claim if succeeds { rules.is_profile(menus, result) }

  var requests = List<Answer>(), answered = Set<Size>(), answer_lines = lines.split(text)
  for edit line in answer_lines {
    invariant every request in requests { answered.has(request.question) }

    index = conditions.read_question(edit line, menus)
    question = menus.questions[index]
    line.demand("=")
    value = read_value(edit line, question)
    line.demand_end()
    if not answered.add(index) { fail line.mistake("{question.name} is answered twice") }
    requests.push(Answer { question: index, value })
  }

  requests
}

// An option is only chosen by its name, so that a mistyped 1600 can't pick the one stored as 160.
fn read_value(edit line: Line, question: Question) -> u64 {
  claim if succeeds { rules.is_allowed(question, result) }

  word = line.read_name("an answer")
  match question.allowed {
    :options(options) => question.option_named(word) else {
      names = options.map(option => option.name).join(", ")
      fail line.mistake("{question.name} can't be {word}: its options are {names}")
    }
    :range(range) => {
      if lines.parse_number(word) is some(value) and range.has(value) { return value }
      steps = if range.step > 1 { " in steps of {range.step}" } else { "" }
      fail line.mistake(
        "{question.name} can't be {word}: it takes {range.low} to {range.high}{steps}"
      )
    }
  }
}
