import ./menu_file
import ./profile

fn plan_for(answers: Str) -> List<Answer> {
  menus = menu_file.parse("""
    size 6
    number Word at 0 width 12
    number Middle at 1 width 4
    toggle Fuse at 0 bit 0 locked
    toggle Hidden at 2 when Fuse == on
    toggle Free at 3
    toggle Latch at 4 when Latch == off
    toggle Behind at 5 when Latch == on
    """)
  plan(menus, [0; 6], profile.parse(answers, menus), Budget { extra_edits: 8, states: 1000 })
}

fn answer(question: Size, value: u64) -> Answer { Answer { question, value } }

test "answers on shared bits have to agree" {
  expect plan_for("Word = 0x5fe\nMiddle = 5") == [answer(0, 0x5fe)]
  expect plan_for("Word = 0x5fe\nMiddle = 4") fails Refusal.clash(answer(0, 0x5fe), answer(1, 4))
}

test "a locked setting may be requested only as it is" {
  expect plan_for("Fuse = off") == []
  expect plan_for("Fuse = on") fails Refusal.locked(answer(2, 1), 2)
  expect plan_for("Word = 1") fails Refusal.locked(answer(0, 1), 2)
}

test "only the answers that are in the way are blamed" {
  expect plan_for("Free = on\nHidden = on\nMiddle = 1") fails Refusal.unreachable([answer(3, 1)])
  expect plan_for("Latch = off\nFree = on\nMiddle = 1\nBehind = on") fails Refusal.unreachable([
    answer(5, 0),
    answer(6, 1),
  ])
}
