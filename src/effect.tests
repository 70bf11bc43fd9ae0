import ./menu_file
import ./worlds

// Returns the names of the questions that are in effect.
fn in_effect(questions: Str, block: [u8]) -> Text {
  menus = menu_file.parse("size {block.size}\n{questions}")
  names = menus.by_name.filter_map((name, question) => {
    lapsed = first_ineffective(menus, [Answer { question, value: 0 }], block)
    if lapsed is none { "{name}" } else { none }
  })

  names.join(" ")
}

test "a need is met only through a question that's in effect itself, even a later one" {
  chain = "toggle C at 2 needs B == on\ntoggle B at 1 needs A == on\ntoggle A at 0"
  expect in_effect(chain, [1, 1, 0]) == "C B A"
  expect in_effect(chain, [1, 0, 0]) == "B A"
  expect in_effect(chain, [0, 1, 0]) == "A"
}

test "a hidden question can be in effect" {
  expect in_effect("toggle A at 0 when never\ntoggle B at 1 when never needs A == on", [1, 0])
    == "A B"
}

test "any comparison with a question that isn't in effect is false, and `not` makes that true" {
  questions = """
    toggle Dead at 0 needs never
    toggle Equal at 1 needs Dead == on
    toggle Unequal at 1 needs Dead != on
    toggle Negated at 1 needs not Dead == on
    """
  expect in_effect(questions, [u8(each(0, 1)), 0]) == "Negated"
}

test "a long chain, with many ways down it, takes one pass" {
  links =
    List.filled_by(50_000, at => "toggle Q{at + 2} at 0 needs Q{at + 1} == on and Q{at} == on")
  menus = menu_file.parse("size 2\n{links.reversed().join("\n")}\ntoggle Q1 at 0\ntoggle Q0 at 1")
  top = Answer { question: 0, value: 1 }
  expect first_ineffective(menus, [top], [1, 1]) is none
  expect first_ineffective(menus, [top], [1, 0]) == 0
}

test "drawn menus have the same answers in effect as the model's" (seed: u64, noise: u64) {
  world = worlds.needy(seed)
  menus = menu_file.parse(world.menu_text())
  block = each(world.start, world.start ^ i128(noise))
  for question, setting in world.settings {
    lapsed = first_ineffective(menus, [Answer { question, value: 0 }], world.bytes_of(block))
    expect (lapsed is none) == world.is_in_effect(setting, block)
  }
}
