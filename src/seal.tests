import ./menu_file
import ./profile

// The starting block's checksum is right. `edited` is what the edits made of that block.
fn finished(questions: Str, answers: Str, edited: [u8]) -> List<u8> {
  menus = menu_file.parse("size 3\nnumber Level at 0\nchecksum Sum at 2 over 0..1\n{questions}")
  finish(menus, [1, 1, 2], profile.parse(answers, menus), edited)
}

test "the checksum is stored, and nothing else changes" {
  expect finished("", "Level = 7", [7, 1, 2]) == [7, 1, 8]
  wide = menu_file.parse("size 4\nchecksum Sum at 1 width 16 over 0..3")
  expect finish(wide, [0xff, 9, 9, 0x04], [], [0xff, 9, 9, 0x04]) == [0xff, 0x03, 0x01, 0x04]
  expect finish(menu_file.parse("size 2"), [1, 9], [], [1, 9]) == [1, 9]
}

test "the checksum may share a locked bit, but not change it" {
  fuse = "toggle Fuse at 2 bit 0 locked"
  expect finished(fuse, "Level = 7", [7, 1, 2]) == [7, 1, 8]
  expect finished(fuse, "Level = 8", [8, 1, 2]) fails :changes_locked(1)
}

test "the checksum may share a requested answer's bits, but not take the answer away" {
  expect finished("number Raw at 2", "Level = 7\nRaw = 8", [7, 1, 8]) == [7, 1, 8]
  expect finished("number Raw at 2", "Level = 7\nRaw = 2", [7, 1, 2]) fails :unmet(1)
}

test "the checksum may change what an answer needs, but not take the answer out of effect" {
  questions = "number Raw at 2\ntoggle Turbo at 1 needs Raw < 9"
  expect finished(questions, "Level = 7\nTurbo = on", [7, 1, 2]) == [7, 1, 8]
  expect finished(questions, "Level = 8\nTurbo = on", [8, 1, 2]) fails :not_in_effect(2)
}
