import ./menu_file
import ./prerequisites
import ./profile

fn puzzle_for(menu_text: Str, block: [u8], profile_text: Str) -> Puzzle {
  menus = menu_file.parse(menu_text)
  sharing = Sharing.new(menus)
  requests = profile.parse(profile_text, menus)
  compile(
    menus,
    sharing,
    block,
    requests,
    prerequisites.editable_questions(menus, sharing, requests),
  )
}

test "only the edits that can help become actions, and they open gates and meet goals" {
  puzzle = puzzle_for(
    "size 6\nnumber Ratio at 0 width 32\nnumber Volts at 4 when Ratio > 40\ntoggle Other at 5",
    [0; 6],
    "Volts = 7",
  )
  [ratio, volts] = puzzle.actions else panic("expected two actions")
  expect volts.answer == Answer { question: 1, value: 7 } and not volts.is_extra
  expect ratio.answer == Answer { question: 0, value: 41 } and ratio.is_extra

  var state = copy puzzle.start
  expect puzzle.closed_gate(volts, state) == 0
  ratio.apply(edit state)
  expect puzzle.closed_gate(volts, state) is none and not ratio.would_change(state)
  expect puzzle.first_unmet_goal(state) is not none
  volts.apply(edit state)
  expect puzzle.first_unmet_goal(state) is none
}

test "no action changes a locked bit" {
  puzzle = puzzle_for(
    "size 2\nnumber Raw at 0\ntoggle Fuse at 0 bit 0 locked\ntoggle A at 1 when Raw >= 10",
    [1, 0],
    "A = on",
  )

  // Raw's upper seven bits can tie with those of 10, or beat them.
  expect puzzle.actions.map(action => action.answer.value) == [11, 13, 1]
}

test "cells go on into a second word when the first is full" {
  menu_text = List.filled_by(40, at => "number Q{at} at {at}").join("\n")
  profile_text = List.filled_by(40, at => "Q{at} = 9").join("\n")
  puzzle = puzzle_for("size 40\n{menu_text}", [200; 40], profile_text)
  var state = copy puzzle.start
  expect state.size == 2
  for action in puzzle.actions {
    expect puzzle.first_unmet_goal(state) is not none
    action.apply(edit state)
  }

  expect puzzle.first_unmet_goal(state) is none
}

test "copies of a question share its actions" {
  puzzle = puzzle_for(
    "size 2\ntoggle Copy at 0\ntoggle Gate at 0\ntoggle A at 1 when Gate == on",
    [0, 0],
    "A = on",
  )
  expect puzzle.actions.map(action => action.answer.question) == [1, 2]
}
