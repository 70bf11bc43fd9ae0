const first_byte = Field { first_bit: 0, width: 8 }

fn question_allowing(take allowed: Allowed) -> Question {
  Question { name: "Q", field: first_byte, allowed }
}

test "a range's steps count from its low end" {
  question = question_allowing(:range(Range { low: 3, high: 12, step: 4 }))
  expect List.filled_by(20, n => u64(n)).filter(n => question.allows(n)) == [3, 7, 11]
}

test "a choice allows only its options, and names them" {
  question = question_allowing(:options([Option { name: "fast", value: 5 }]))
  expect question.allows(5) and not question.allows(0)
  expect question.value_text(5) == "fast" and question.value_text(6) == "raw(6)"
}

test "each relation, below, at and above its value" {
  outcomes = Relation.all.map(relation => {
    [4, 5, 6].map(n => if relation.holds(u64(n), 5) { "y" } else { "n" }).join("")
  })

  expect outcomes == ["nyn", "yny", "ynn", "yyn", "nny", "nyy"]
}

test "a question is available only while all of its gates are open" {
  above_one = Condition.compare(0, first_byte, :greater, 1)
  not_three = Condition.opposite(:compare(0, first_byte, :equal, 3))
  gates = [above_one, not_three].map(condition => Gate { condition, text: "" })
  menus = Menus { block_size: 1, questions: [], gates }
  question = Question { ..question_allowing(:options([])), gates: [0, 1] }
  expect [1, 2, 3].map(n => menus.is_available(question, [u8(n)])) == [false, true, false]
}
