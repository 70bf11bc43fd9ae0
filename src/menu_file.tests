import random
import ./worlds { Family }

fn only_question(line: Str) -> Question { parse("size 16\n{line}").questions[0] }

fn message_for(text: Str) -> Text {
  _ = parse(text) catch e { return "{e.line_number}: {e.message}" }
  "accepted"
}

test "a field is a byte, or a bit if one is named, unless it has a width" {
  expect only_question("toggle A at 2").field == Field { first_bit: 16, width: 8 }
  expect only_question("toggle A at 2 bit 3").field == Field { first_bit: 19, width: 1 }
  expect only_question("number A at 0xe bit 7 width 9").field == Field { first_bit: 119, width: 9 }
}

test "each kind of question has its allowed values" {
  expect only_question("toggle A at 0").value_text(1) == "on"
  expect only_question("number A at 0 width 64").allowed
    == :range(Range { low: 0, high: u64.max_value(), step: 1 })
  expect only_question("number A at 0 range 5..60 step 5").allowed
    == :range(Range { low: 5, high: 60, step: 5 })
  expect only_question(`choice A at 0 options 1600=3 "very fast"=0xff`).allowed
    == :options([Option { name: "1600", value: 3 }, Option { name: "very fast", value: 255 }])
}

test "an option may be named like the keyword that follows the options" {
  expect not only_question("choice A at 0 options open=0 locked=1").is_locked
  expect only_question("choice A at 0 options open=0 locked=1 locked").is_locked
}

test "the size comes first" {
  expect message_for("") == "1: expected `size`"
  expect message_for("toggle A at 0") == "1: expected `size`, but found toggle"
  expect message_for("size 0").starts_with("1: expected a size in bytes from 1 to")
}

test "a question that doesn't fit its block or its bits is refused" {
  for (line, message) in [
    ("toggle A at 2", "expected an offset from 0 to 1, but found 2"),
    ("number A at 1 bit 1 width 8", "it runs past the end of the block"),
    ("number A at 0 width 0", "expected a width in bits from 1 to 64, but found 0"),
    ("choice A at 0 width 2 options a=4", "expected a value from 0 to 3, but found 4"),
    ("number A at 0 range 9..8", "expected a highest value from 9 to 255, but found 8"),
    ("number A at 0 step 0", "expected a step from 1 to 255, but found 0"),
  ] {
    expect message_for("size 2\n{line}") == "2: {message}"
  }
}

test "what's repeated, missing or misspelled is refused" {
  for (text, message) in [
    ("toggle A at 0\ntoggle A at 1", "3: there's already a question named A"),
    ("choice A at 0 options a=0 a=1", "2: two options are named a"),
    ("choice A at 0 options a=0 b=0", "2: two options have the value 0"),
    ("choice A at 0 options", "2: expected an option's name at the end of the line"),
    ("toggle A at 0 lockd", "2: expected the end of the line, but found lockd"),
  ] {
    expect message_for("size 2\n{text}") == message
  }
}

test "a menu's condition and lock cover all that's inside it, and nothing after it" {
  menus = parse("""
    size 1
    menu Outer when D == on  # a later question
      toggle A at 0
      menu Inner locked
        toggle B at 0 when A == off
      end
      toggle C at 0
    end
    toggle D at 0
    """)
  expect menus.gates.map(gate => gate.text) == ["D == on", "A == off"]
  expect menus.questions.map(question => question.gates) == [[0], [0, 1], [0], []]
  expect menus.questions.map(question => question.is_locked) == [false, true, false, false]
}

test "a menu whose name was left out isn't taken for an open one that's called locked" {
  expect message_for("size 1\nmenu locked\nnumber Serial at 0\nend")
    == "2: expected the menu's name before `locked`"
  expect not only_question("menu \"locked\"\nnumber Serial at 0\nend").is_locked
}

test "menus and ends have to match" {
  expect message_for("size 1\nend") == "2: there's no menu to end"
  expect message_for("size 1\nmenu A\nmenu B\nend") == "2: this menu has no `end`"
}

fn with_condition(condition: Str) -> Text {
  "size 1\nchoice N at 0 options zero=0 1=2 when {condition}"
}

// Returns the values of N, up to 3, for which the condition holds.
fn passing(condition: Str) -> List<Int> {
  gate = parse(with_condition(condition)).gates[0]
  [0, 1, 2, 3].filter(n => gate.condition.holds([u8(n)]))
}

test "`not` binds tighter than `and`, and that tighter than `or`" {
  expect passing("N == zero or N > 0 and N >= 3") == [0, 3]
  expect passing("(N == zero or N > 0) and N >= 3") == [3]
  expect passing("not N == zero and N < 3") == [1, 2]
  expect passing("never") == []
}

test "an option's name wins over the number that it looks like" {
  expect passing("N == 1") == [2]
  expect passing("N == 0x1") == [1]
}

test "a bad condition is refused" {
  for (condition, message) in [
    ("", "expected a question's name at the end of the line"),
    ("M == 0", "there's no question named M"),
    ("N = 0", "expected ==, !=, <, <=, > or >=, but found ="),
    ("N == one", "N can't hold one"),
    ("N < 256", "N can't hold 256"),
    ("(N == 0", "expected `)` at the end of the line"),
    ("N == 0 locked", "expected the end of the line, but found locked"),
  ] {
    expect message_for(with_condition(condition)) == "2: {message}"
  }

  expect message_for(with_condition("(".repeat(100_000))) == "2: the condition is nested too deeply"
}

test "a condition nests 200 deep, counting the comparison" {
  (open, close) = each(("(", ")"), ("not ", ""))
  (depth, message) = each((199, "accepted"), (200, "2: the condition is nested too deeply"))
  expect message_for(with_condition("{open.repeat(depth)}N == 0{close.repeat(depth)}")) == message
}

// The proofs start from the parsed menus, so this is what ties them to the file.
test "drawn menus are read as the model means them" (seed: u64, noise: u64) {
  world = each(Family.all).draw(seed)
  menus = parse(world.menu_text())
  expect menus.block_size == world.size and menus.questions.size == world.settings.size
  for index, setting in world.settings {
    question = menus.questions[index]
    expect question.field == Field { first_bit: setting.first_bit, width: setting.width }
    expect question.is_locked == world.is_locked(setting)
    for allowed in setting.values() {
      for value in [allowed - 1, allowed, allowed + 1, i128(noise)].filter_map(n => u64.of(n)) {
        expect question.allows(value) == setting.allows(value)
      }

      block = setting.written(world.start ^ i128(noise), allowed)
      expect menus.questions.map(other => menus.is_available(other, world.bytes_of(block)))
        == world.settings.map(other => world.is_shown(other, block))
    }
  }
}

test "a missing word never unlocks a question or drops a condition, unless it's the lock itself" {
  for seed in 0..100 {
    text = Family.nested.draw(u64(seed)).menu_text()
    words = text.replace("\n", " \n ").split(' ').list()
    for at, word in words {
      if word == "locked" { continue }
      damaged = parse((words[..at] + words[at + 1..]).join(" ")) catch _ { continue }
      expect protections(damaged) == protections(parse(text))
    }
  }
}

fn protections(menus: Menus) -> List<(Bool, List<Size>)> {
  menus.questions.map(question => (question.is_locked, question.gates))
}

test "`needs` follows `when`, hides a question as that does, and covers all that's in a menu" {
  menus = parse("""
    size 1
    menu Outer when D == on needs C == on  # a later question
      toggle A at 0 locked needs D != on
      toggle B at 0 when A == off
    end
    toggle C at 0 needs (D == on or D == off)
    toggle D at 0
    """)
  expect menus.gates.map(gate => gate.text)
    == ["D == on", "C == on", "D != on", "A == off", "(D == on or D == off)"]
  expect menus.questions.map(question => question.gates) == [[0, 1, 2], [0, 1, 3], [4], []]
  expect menus.questions.map(question => question.needs.map(need => menus.need_gates[need]))
    == [[1, 2], [1], [4], []]
  expect menus.need_gates == [4, 1, 2]
}

test "a line has at most one `needs`, which comes last" {
  for (ending, message) in [
    ("needs", "expected a question's name at the end of the line"),
    ("when needs A == on", "there's no question named needs"),
    ("needs A == on when A == on", "expected the end of the line, but found when"),
    ("needs A == on needs A == on", "expected the end of the line, but found needs"),
    ("needs A == on locked", "expected the end of the line, but found locked"),
  ] {
    expect message_for("size 1\ntoggle A at 0\ntoggle B at 0 {ending}") == "3: {message}"
  }
}

test "`needs` is still a name wherever a name can be" {
  menus = parse("""
    size 1
    menu needs when needs == needs
      choice needs at 0 options a=0 needs=1 when needs == a or needs != needs
    end
    menu needs needs needs == needs
      choice B at 0 options needs=0 when needs == needs needs needs == a
    end
    """)
  expect menus.questions.map(question => (question.gates.size, question.needs.size))
    == [(2, 0), (3, 2)]
}

test "a question that needs itself is refused, at a line of the loop" {
  for (text, place) in [
    ("toggle A at 0 needs A == on", "2: A"),
    ("toggle A at 0 needs never and not A == on", "2: A"),
    ("menu M needs B == on\ntoggle A at 0\nmenu N\ntoggle B at 0\nend\nend", "2: B"),
    (
      "toggle A at 0 needs B == on\ntoggle B at 0 needs C == on\ntoggle C at 0 needs B == on",
      "3: C",
    ),
  ] {
    expect message_for("size 1\n{text}") == "{place} needs itself, directly or through others"
  }
}

test "a loop through `when` or shared bits is no mistake, and nor are two ways to one question" {
  expect message_for("""
    size 1
    toggle A at 0 when A == on needs B == on and C == on
    toggle B at 0 when A == on needs C == on
    toggle C at 0 when B == on
    """)
    == "accepted"
}

test "drawn menus are refused just when the model has a loop" {
  var loop_count = 0
  for seed in 0..1000 {
    var rng = random.new(u64(seed))
    world = worlds.with_one_more_need(edit rng, worlds.needy(rng.next()))
    message = message_for(world.menu_text())
    expect if world.has_loop() { message.contains("needs itself") } else { message == "accepted" }
    loop_count += Int(world.has_loop())
  }

  expect loop_count > 20
}

test "a checksum has a place and a range, and is 8 bits wide unless it says 16" {
  (words, width) = each(("", 8), ("width 8", 8), ("width 16", 16))
  menus = parse("size 16\nchecksum \"Block Sum\" at 0xe {words} over 1..0xf")
  field = Field { first_bit: 112, width }
  expect menus.checksum == Checksum { name: "Block Sum", field, first: 1, last: 15 }
  expect menus.questions.is_empty()
}

test "a checksum that doesn't fit, or has more to it than its place and range, is refused" {
  for (ending, message) in [
    ("at 4 over 0..2", "expected an offset from 0 to 3, but found 4"),
    ("at 3 width 16 over 0..2", "it runs past the end of the block"),
    ("at 0 width 32 over 0..2", "expected a width in bits from 8 to 16, but found 32"),
    ("at 0 width 12 over 0..2", "a checksum's width is 8 or 16"),
    ("at 3 bit 0 over 0..2", "expected `over`, but found bit"),
    ("at 3", "expected `over` at the end of the line"),
    ("at 3 over 2..1", "expected a last offset from 2 to 3, but found 1"),
    ("at 3 over 0..4", "expected a last offset from 0 to 3, but found 4"),
    ("at 3 over 4..4", "expected a first offset from 0 to 3, but found 4"),
    ("at 3 over 0..2 locked", "expected the end of the line, but found locked"),
    ("at 3 over 0..2 when A == on", "expected the end of the line, but found when"),
    ("at 3 over 0..2 needs A == on", "expected the end of the line, but found needs"),
  ] {
    expect message_for("size 4\ntoggle A at 0\nchecksum Sum {ending}") == "3: {message}"
  }
}

const sum_line = "checksum Sum at 3 over 0..2"

test "there's one checksum at most, outside any menu, and no question has its name" {
  for (text, message) in [
    ("{sum_line}\nchecksum Other at 2 over 0..1", "3: there's already a checksum"),
    ("menu M\n{sum_line}\nend", "3: a checksum can't be inside a menu"),
    ("toggle Sum at 0\n{sum_line}", "3: there's already a question named Sum"),
    ("{sum_line}\ntoggle Sum at 0", "3: there's already a question named Sum"),
    ("menu Sum\nend\n{sum_line}", "accepted"),
  ] {
    expect message_for("size 4\n{text}") == message
  }
}

test "no condition can name the checksum, even from an earlier line" {
  line =
    each("toggle A at 0 when Sum == 1", "toggle A at 0 needs Sum == 1", "menu M when Sum > 1\nend")
  message = "Sum is the checksum, so it can't be answered or used in a condition"
  expect message_for("size 4\n{line}\n{sum_line}") == "2: {message}"
  expect message_for("size 4\n{sum_line}\n{line}") == "3: {message}"
}

test "`checksum` and `over` are still names wherever a name can be" {
  menus = parse("""
    size 2
    menu checksum when checksum == over
      choice checksum at 0 options over=0 checksum=1 when over == on
    end
    toggle over at 1
    """)
  expect menus.questions.map(question => question.name) == ["checksum", "over"]
  expect menus.checksum is none
  expect parse("size 2\nchecksum over at 0 over 0..1").is_checksum("over")
}
