import ./menu_file

fn sample() -> Menus {
  menu_file.parse("""
    size 3
    toggle Gate at 0 bit 0
    number Level at 1 width 4 range 0..9 when Gate == on
    number Raw at 2
    toggle Fuse at 2 bit 7 locked
    """)
}

const start: List<u8> = [0xfe, 0xa0, 0x80]

fn gate(value: u64) -> Answer { Answer { question: 0, value } }
fn level(value: u64) -> Answer { Answer { question: 1, value } }
fn raw(value: u64) -> Answer { Answer { question: 2, value } }
fn fuse(value: u64) -> Answer { Answer { question: 3, value } }

test "a menu can be opened, used and closed" {
  expect apply(sample(), start, [level(9), gate(0)], [gate(1), level(9), gate(0)])
    == [0xfe, 0xa9, 0x80]
}

test "an edit is refused before its question appears, and after it has gone" {
  expect apply(sample(), start, [], [level(9), gate(1)]) fails :unavailable(1)
  expect apply(sample(), start, [], [gate(1), gate(0), level(9)]) fails :unavailable(1)
}

test "a value is refused if it fits the bits but isn't allowed" {
  expect apply(sample(), start, [], [gate(1), level(10)]) fails :not_allowed(1)
}

test "a locked bit can't change, even through another question or for a moment" {
  expect apply(sample(), start, [], [fuse(0)]) fails :changes_locked(3)
  expect apply(sample(), start, [], [raw(0x01), raw(0x81)]) fails :changes_locked(3)
  expect apply(sample(), start, [], [raw(0x81)]) == [0xfe, 0xa0, 0x81]
}

test "an answer that a later edit undoes is caught" {
  expect apply(sample(), start, [raw(0x81)], [raw(0x81), raw(0x82)]) fails :unmet(2)
}

test "a requested bit that an extra edit changes has to be entered afterwards" {
  menus = menu_file.parse("size 3\nnumber Raw at 2\ntoggle Low at 2 bit 0\ntoggle Top at 2 bit 7")
  (low, top) = (Answer { question: 1, value: 1 }, Answer { question: 2, value: 1 })
  whole = [0x00, 0x81, 0x83].map(value => Answer { question: 0, value: u64(value) })
  expect apply(menus, start, [low], [whole[1]]) fails :not_entered(1)
  expect apply(menus, start, [low], [whole[1], low]) == [0xfe, 0xa0, 0x81]

  // Putting it back isn't enough, and nor is entering it beforehand, or entering another bit.
  expect apply(menus, start, [top], [whole[0], whole[1]]) fails :not_entered(2)
  expect apply(menus, start, [low], [low, whole[0], whole[1]]) fails :not_entered(1)
  expect apply(menus, start, [low, top], [whole[1], top]) fails :not_entered(1)

  // Any requested question on the bit will do, and an extra edit may leave the bit as it is.
  expect apply(menus, start, [low, whole[1]], [whole[2], whole[1]]) == [0xfe, 0xa0, 0x81]
  expect apply(menus, start, [low, top], [low, whole[2]]) == [0xfe, 0xa0, 0x83]
}

test "an answer has to be in effect at the end, even one that no edit touches" {
  menus =
    menu_file.parse("size 3\ntoggle Gate at 0 bit 0\nnumber Level at 1 width 4 needs Gate == on")
  expect apply(menus, start, [level(0)], []) fails :not_in_effect(1)
  expect apply(menus, start, [level(9)], [gate(1), level(9), gate(0)]) fails :not_in_effect(1)
  expect apply(menus, start, [level(0)], [gate(1)]) == [0xff, 0xa0, 0x80]
}
