import ./lines { Mistake }
import ./menu_file

fn sample() -> Menus {
  menu_file.parse("""
    size 2
    choice "Fan Mode" at 0 options quiet=1 loud=7
    number Delay at 1 range 5..60 step 5
    """)
}

test "answers are read in order" {
  expect parse("Delay=0x0a\n# why\n\"Fan Mode\" = loud", sample())
    == [Answer { question: 1, value: 10 }, Answer { question: 0, value: 7 }]
  expect parse("", sample()) == []
}

test "an answer that isn't allowed is refused" {
  for (line, message) in [
    (`"Fan Mode" = 7`, "Fan Mode can't be 7: its options are quiet, loud"),
    ("Delay = 12", "Delay can't be 12: it takes 5 to 60 in steps of 5"),
    ("Delay = 65", "Delay can't be 65: it takes 5 to 60 in steps of 5"),
    ("delay = 5", "there's no question named delay"),
    ("Delay = 5 10", "expected the end of the line, but found 10"),
  ] {
    _ = parse(line, sample()) catch e {
      expect e == Mistake { line_number: 1, message }
      continue
    }

    expect false
  }
}

test "a question can't be answered twice" {
  expect parse("Delay = 5\nDelay = 10", sample()) fails Mistake { line_number: 2, .. }
}

test "the checksum can't be answered" {
  menus = menu_file.parse("size 2\nchecksum Sum at 1 over 0..0")
  message = "Sum is the checksum, so it can't be answered or used in a condition"
  expect parse("\nSum = 0", menus) fails Mistake { line_number: 2, message }
}
