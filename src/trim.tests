import ./compile
import ./menu_file
import ./profile
import ./sharing { Sharing }

test "a detour goes, along with the edits that undid it" {
  menus = menu_file.parse("""
    size 4
    toggle A at 0
    toggle B at 1 when A == on
    toggle C at 2
    toggle D at 3 when B == on or C == on
    """)
  requests = profile.parse("A = off\nD = on", menus)
  puzzle = compile.compile(menus, Sharing.new(menus), [0; 4], requests, [3, 2, 1, 0])
  edits = puzzle.actions.map(action => menus.answer_text(action.answer))
  detour = ["A = on", "B = on", "A = off", "C = on", "D = on"]
  plan = detour.map(text => Size(edits.find(text) else panic("no such action")))
  expect trim(puzzle, plan).map(number => edits[number]) == ["C = on", "D = on"]
}

test "an edit goes if it only made up for a later detour" {
  menus = menu_file.parse("""
    size 3
    toggle A at 0
    toggle B at 1
    toggle C at 2 when B == off or (B == on and A == on)
    """)
  requests = profile.parse("C = on", menus)
  puzzle = compile.compile(menus, Sharing.new(menus), [0; 3], requests, [2, 1, 0])
  edits = puzzle.actions.map(action => menus.answer_text(action.answer))
  detour = ["A = on", "B = on", "C = on"]
  plan = detour.map(text => Size(edits.find(text) else panic("no such action")))
  expect trim(puzzle, plan).map(number => edits[number]) == ["C = on"]
}

test "an edit that changes nothing stays only if no later one enters its bits" {
  menus = menu_file.parse("""
    size 1
    number Mode at 0 range 0..3
    toggle Boost at 0 bit 0 when Mode == 3
    number Both at 0 width 2 when Mode == 3
    """)
  requests = profile.parse("Boost = on\nBoth = 1", menus)
  puzzle = compile.compile(menus, Sharing.new(menus), [0], requests, [2, 1, 0])
  edits = puzzle.actions.map(action => menus.answer_text(action.answer))
  detour = ["Mode = 3", "Boost = on", "Both = 1"]
  plan = detour.map(text => Size(edits.find(text) else panic("no such action")))
  expect trim(puzzle, plan).map(number => edits[number]) == ["Mode = 3", "Both = 1"]
}
