import ./diagnosis { Refusal }
import ./inputs { Inputs, for_model }
import ./menu_file
import ./model { World }
import ./profile
import ./worlds { Family }

fn plan_for(answers: Str, extra_edits: Size = 8) -> List<Answer> {
  menus = menu_file.parse("""
    size 6
    number Word at 0 width 12
    number Middle at 1 width 4
    toggle Fuse at 0 bit 0 locked
    toggle Hidden at 2 when Fuse == on
    toggle Free at 3
    toggle Latch at 4 when Latch == off
    toggle Behind at 5 when Latch == on
    """)
  plan(menus, [0; 6], profile.parse(answers, menus), Budget { extra_edits, states: 1000 }).edits
}

fn answer(question: Size, value: u64) -> Answer { Answer { question, value } }

test "answers on shared bits have to agree" {
  expect plan_for("Word = 0x5fe\nMiddle = 5") == [answer(0, 0x5fe)]
  answers = "Word = 0x5fe\nMiddle = 4"
  expect plan_for(answers) fails :impossible(:clash(answer(0, 0x5fe), answer(1, 4)))
}

test "a locked setting may be requested only as it is" {
  expect plan_for("Fuse = off") == []
  expect plan_for("Fuse = on") fails :impossible(:locked(answer(2, 1), 2))
  expect plan_for("Word = 1") fails :impossible(:locked(answer(0, 1), 2))
}

test "only the answers that are in the way are blamed" {
  var answers = "Free = on\nHidden = on\nMiddle = 1"
  expect plan_for(answers) fails :impossible(:unreachable([answer(3, 1)]))
  answers = "Latch = off\nFree = on\nMiddle = 1\nBehind = on"
  expect plan_for(answers) fails :impossible(:unreachable([answer(5, 0), answer(6, 1)]))
}

test "a conflict is still found when the search stops at a limit" {
  answers = "Latch = off\nFree = on\nBehind = on"
  expect plan_for(answers, extra_edits: 0) fails :impossible(:unreachable([
    answer(6, 1),
    answer(5, 0),
  ]))
  expect plan_for("Behind = on", extra_edits: 0) fails :gave_up(:limit(:extra_edits))
}

// Low's bits can only be entered at Word, where 0x05 would be closer to the block than 0x15.
test "an answer that another request can enter isn't blamed, even when the search stops" {
  menus = menu_file.parse("""
    size 3
    number Low at 0 width 4 when never
    number Word at 0 when Open == on
    toggle Open at 1
    toggle Other at 2 when never
    """)
  requests = profile.parse("Low = 5\nWord = 0x15\nOther = on", menus)
  limits = Budget { extra_edits: 0, states: 1000 }
  expect plan(menus, [0; 3], requests[..2], limits) fails :gave_up(:limit(:extra_edits))
  expect plan(menus, [0; 3], requests, limits) fails :impossible(:unreachable([answer(3, 1)]))
}

test "a cut-off number on its bits doesn't hide that an answer's question is never shown" {
  menus = menu_file.parse("""
    size 5
    number Base at 0 width 32 step 16
    toggle High at 3 bit 7 when never
    toggle Map at 4 when High == on
    """)
  requests = profile.parse("Map = on\nHigh = on", menus)
  limits = Budget { extra_edits: 9, states: 1000 }
  expect plan(menus, [0; 5], requests, limits) fails :impossible(:unreachable([answer(1, 1)]))
}

test "a locked answer that can't take effect is named, though another involves a long number" {
  menus = menu_file.parse("""
    size 6
    number Base at 0 width 32 step 16
    toggle High at 3 bit 7
    toggle Map at 4 when High == on
    toggle Guard at 5 locked needs never
    """)
  requests = profile.parse("Map = on\nGuard = off", menus)
  limits = Budget { extra_edits: 9, states: 1000 }
  expect plan(menus, [0; 6], requests, limits) fails :impossible(:ineffective([answer(3, 0)]))
}

// Whether the edits keep the model's rules and meet the requests.
fn works(world: World, edits: [Answer]) -> Bool { world.end_of(for_model(edits)) is not none }

// Whether the plan would still work without an extra edit, or without one that changes nothing.
fn has_spare_edit(world: World, edits: [Answer]) -> Bool {
  var block = world.start
  for at, change in edits {
    before = replace(edit block, world.settings[change.question].written(block, change.value))
    may_be_spare = block == before or not world.requests.has((change.question, change.value))
    if may_be_spare and works(world, edits[..at] + edits[at + 1..]) { return true }
  }

  false
}

fn can_meet(world: World, answers: [Answer], in_effect: Bool) -> Bool {
  World { ..world, requests: for_model(answers) }.least_cost(world.editable(), in_effect)
    is not none
}

// Whether any other request is on the bits of one of these.
fn shares_bits(world: World, answers: [Answer]) -> Bool {
  world.requests.any(((index, _)) => {
    answers.all(answer => answer.question != index)
      and answers.any(
        answer => world.settings[answer.question].mask() & world.settings[index].mask() != 0
      )
  })
}

// Whether the answers that a search blames are impossible, in the way that it says.
fn is_true_refusal(world: World, refusal: Refusal) -> Bool {
  match refusal {
    :impossible(:unreachable(culprits)) => not can_meet(world, culprits, in_effect: false)
    :impossible(:ineffective(culprits)) => not can_meet(world, culprits, in_effect: true)
    else => true
  }
}

// Returns the number of extra edits, or none if the profile is impossible.
fn check_against_model(world: World) -> Int? {
  given = Inputs.of(world)
  best = world.least_cost(world.editable())
  roomy = Budget { extra_edits: 99, states: 1_000_000 }
  shortest = given.plan(roomy) catch refusal {
    expect best is none and refusal is :impossible(_)
    expect is_true_refusal(world, refusal)

    // With states to spare, needs are blamed only if the answers could be stored. On their own they
    // may not be, if it takes another request to enter their bits.
    if refusal is :impossible(:ineffective(culprits)) and not shares_bits(world, culprits) {
      expect can_meet(world, culprits, in_effect: false)
    }

    return none
  }

  extra_edits = shortest.edits.count(change => not given.requests.has(change))
  expect shortest.is_shortest and works(world, shortest.edits)
  expect best == (extra_edits, shortest.edits.size)

  // The limit on extra edits is exact.
  expect given.plan(Budget { ..roomy, extra_edits }).edits.size == shortest.edits.size

  // However tight the limits are, a possible profile is never called impossible.
  for states in [0, 1, 3, 10, 30] {
    for limit in [max(extra_edits - 1, 0), 99] {
      found = given.plan(Budget { extra_edits: limit, states }) catch refusal {
        expect refusal is :gave_up(:limit(_))
        continue
      }

      expect works(world, found.edits) and extra_edits <= limit
    }
  }

  // The greedy search finds a plan too, and has no edit to spare.
  sharing = Sharing.new(given.menus)
  editable = prerequisites.editable_questions(given.menus, sharing, given.requests)
  puzzle = compile.compile(given.menus, sharing, given.start, given.requests, editable)
  for limit in [extra_edits, 99] {
    var budget = Budget { ..roomy, extra_edits: limit }
    :found(edits) = search.solve(puzzle, :greedy, edit budget) else panic("no greedy plan")
    expect works(world, edits) and edits.count(change => not given.requests.has(change)) <= limit
    expect not has_spare_edit(world, edits)
  }

  extra_edits
}

test "a plan is as short as the model's, and is refused only if the model has none" (seed: u64) {
  _ = check_against_model(each(Family.all).draw(seed))
}

test "a fixed run of worlds agrees with the model, and has both hard and impossible ones" {
  set_time_limit(120s)
  family = each(Family.all)
  outcomes = List.filled_by(3000, seed => check_against_model(family.draw(u64(seed))))
  expect outcomes.count(outcome => outcome is none) > 300
  expect outcomes.count(outcome => outcome is some(extra_edits) and extra_edits >= 2) > 200
}

test "chains of needs agree with the model, though the estimate counts for most there" {
  set_time_limit(120s)
  outcomes = List.filled_by(1000, seed => check_against_model(worlds.chained(u64(seed))))
  expect outcomes.count(outcome => outcome is some(extra_edits) and extra_edits >= 3) > 100
}

type Verdict =
  | impossible
  | shortest
  | unsure       // a plan that isn't called the shortest, though the model has none shorter
  | longer       // one that the model beats
  | missed       // it gave up, and the model has a plan
  | out_of_luck  // it gave up, and the model has none

// With some values left out, the planner may miss a plan or find a longer one. But it mustn't then
// say that there's none, or that its own is the shortest.
fn check_past_cutoff(world: World, cutoff: Cutoff, states: Size = 1_000_000) -> Verdict {
  given = Inputs.of(world)
  best = world.least_cost(world.editable())
  limits = Budget { extra_edits: 99, states }
  found = given.plan(limits, cutoff) catch refusal {
    if refusal is :gave_up(doubt) {
      is_out_of_states = doubt is :limit(:states | :states_and_extra_edits)
      expect doubt == :limit(:values) or (is_out_of_states and states < 1_000_000)
      return if best is none { :out_of_luck } else { :missed }
    }

    expect best is none and is_true_refusal(world, refusal)
    return :impossible
  }

  edits = found.edits
  expect works(world, edits) and not has_spare_edit(world, edits)

  cost = (edits.count(change => not given.requests.has(change)), edits.size)
  is_beaten = best is some(least) and least < cost
  expect not (found.is_shortest and is_beaten)
  if found.is_shortest { :shortest } else if is_beaten { :longer } else { :unsure }
}

const low_cutoff = Cutoff { combinations: 1, steps: 0, takes_hints: false }

test "a cut-off on values never makes a profile impossible, or a longer plan the shortest" (
  seed: u64,
  combinations: u8,
  states: u8,
) {
  world = each(Family.all).draw(seed)
  _ = check_past_cutoff(world, Cutoff { combinations: 1 + combinations % 4, steps: 2 })
  _ = check_past_cutoff(world, low_cutoff, states)
}

test "a fixed run of worlds loses plans to a low cut-off, and says so each time" {
  set_time_limit(120s)
  family = each(Family.all)
  verdicts = List.filled_by(6000, seed => check_past_cutoff(family.draw(u64(seed)), low_cutoff))
  expect Verdict.all.all(verdict => verdicts.count(it => it == verdict) >= 5)
}

test "numbers that are past the real cut-off lose plans too, and it says so each time" {
  set_time_limit(120s)
  verdicts = List.filled_by(100, seed => check_past_cutoff(worlds.crowded(u64(seed)), Cutoff {}))
  expect [Verdict.unsure, :longer, :missed].all(verdict => verdicts.count(it => it == verdict) >= 5)
}

test "with vast ranges, no plan of the model's is denied, or beats one that's called the shortest" {
  set_time_limit(120s)
  (cutoff, count) = each((Cutoff { combinations: 16 }, 1000), (Cutoff {}, 100))
  verdicts = List.filled_by(count, seed => check_past_cutoff(worlds.vast(u64(seed)), cutoff, 1000))
  expect [Verdict.impossible, :shortest, :unsure].all(verdict => verdicts.has(verdict))
}

test "however a number is cut up, each door that compares it with a value is opened in one edit" {
  set_time_limit(120s)
  (cutoff, count) = each((Cutoff { ..low_cutoff, takes_hints: true }, 300), (Cutoff {}, 10))
  for seed in 0..count {
    world = worlds.keypad(u64(seed))
    limits = Budget { extra_edits: world.requests.size, states: 100_000 }
    expect works(world, Inputs.of(world).plan(limits, cutoff).edits)
  }
}

test "a cut-off elsewhere in the menus doesn't hide that an answer is impossible" {
  set_time_limit(120s)
  family = each(Family.all)
  elsewhere = """
    number Base at 16 width 32 step 16
    toggle High at 19 bit 7
    toggle Map at 20 when High == on
    """
  var impossible_count = 0
  for seed in 0..300 {
    world = World { ..family.draw(u64(seed)), size: 21 }
    start = List.filled_by(21, at => if at < 15 { u8((world.start >> (8 * at)) & 0xff) } else { 0 })
    menus = menu_file.parse(world.menu_text() + elsewhere)
    for request in world.requests {
      alone = World { ..world, requests: [request] }
      if alone.least_cost(alone.editable()) is not none { continue }
      impossible_count += 1
      requests = profile.parse("Map = on\n{alone.profile_text()}", menus)
      expect plan(menus, start, requests, Budget {
        extra_edits: 99,
        states: 100_000,
      }) fails :impossible(:unreachable([_]) | :ineffective([_]) | :locked(_, _))
    }
  }

  expect impossible_count > 50
}
