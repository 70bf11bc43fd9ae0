import ./menu_file
import ./profile
import ./worlds

// The starting block's checksum is right. `edited` is what the edits made of that block.
fn finished(questions: Str, answers: Str, edited: [u8]) -> List<u8> {
  menus = menu_file.parse("size 3\nnumber Level at 0\nchecksum Sum at 2 over 0..1\n{questions}")
  finish(menus, [1, 1, 2], profile.parse(answers, menus), edited)
}

test "the checksum is stored, and nothing else changes" {
  expect finished("", "Level = 7", [7, 1, 2]) == [7, 1, 8]
  wide = menu_file.parse("size 4\nchecksum Sum at 1 width 16 over 0..3")
  expect finish(wide, [0xff, 9, 9, 0x04], [], [0xff, 9, 9, 0x04]) == [0xff, 0x03, 0x01, 0x04]
  expect finish(menu_file.parse("size 2"), [1, 9], [], [1, 9]) == [1, 9]
}

test "it may share a locked bit, but not change it" {
  fuse = "toggle Fuse at 2 bit 0 locked"
  expect finished(fuse, "Level = 7", [7, 1, 2]) == [7, 1, 8]
  expect finished(fuse, "Level = 8", [8, 1, 2]) fails :changes_locked(1)
}

test "it may share a requested answer's bits, but not take the answer away" {
  expect finished("number Raw at 2", "Level = 7\nRaw = 8", [7, 1, 8]) == [7, 1, 8]
  expect finished("number Raw at 2", "Level = 7\nRaw = 2", [7, 1, 2]) fails :unmet(1)
}

test "it may change what an answer needs, but not take the answer out of effect" {
  questions = "number Raw at 2\ntoggle Turbo at 1 needs Raw < 9"
  expect finished(questions, "Level = 7\nTurbo = on", [7, 1, 2]) == [7, 1, 8]
  expect finished(questions, "Level = 8\nTurbo = on", [8, 1, 2]) fails :not_in_effect(2)
}

// The answer is 9, so the locked sum of 12 needs Key to end as 3.
fn is_hopeless(key: Str, limit: Size = 1000) -> Bool {
  menus = menu_file.parse("""
    size 11
    {key}
    number Level at 8 when Key != 0
    checksum Sum at 9 over 0..8
    number Serial at 9 locked
    number Unrelated at 1
    """)
  spoils_every_plan(
    menus,
    [0, 0, 0, 0, 0, 0, 0, 0, 12, 12, 0],
    profile.parse("Level = 9", menus),
    limit,
  )
}

test "every plan is spoiled only if no value of the prerequisites would do" {
  expect is_hopeless("toggle Key at 0")
  expect is_hopeless("choice Key at 0 options none=0 low=2 high=4")
  expect not is_hopeless("choice Key at 0 options none=0 low=2 high=3")
  expect not is_hopeless("number Key at 0 range 0..4")
}

test "nor is that said if there are too many combinations to try" {
  expect is_hopeless("number Key at 10", limit: 256)
  expect not is_hopeless("number Key at 10", limit: 255)
  expect not is_hopeless("number Key at 0 width 64", limit: 1 << 48)
}

test "no profile is called impossible if the model has a plan that survives the checksum" {
  set_time_limit(120s)
  var hopeless_count = 0
  for seed in 0..3000 {
    world = worlds.summed(u64(seed))
    menus = menu_file.parse(world.menu_text())
    requests = profile.parse(world.profile_text(), menus)
    if not spoils_every_plan(menus, world.bytes_of(world.start), requests, 1000) { continue }
    endings = world.endings()
    expect not endings.any(block => world.survives_sealing(block))
    hopeless_count += Int(not endings.is_empty())
  }

  expect hopeless_count > 50
}
