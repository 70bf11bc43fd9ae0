import random
import ./inputs { Inputs, for_model }
import ./menu_file
import ./model { World }
import ./profile
import ./search { Budget }
import ./worlds { Family }

// Returns the moves for a plan that's written as `A=1 B=1`, with a * before each restore.
fn restored(questions: Str, answers: Str, plan: Str) -> Text {
  menus = menu_file.parse("size 8\n{questions}")
  edits = plan.words().map(word => {
    (name, some(value)) = word.cut('=') else panic("not an edit")
    question = menus.by_name.get(name) else panic("not a question")
    Answer { question, value: value.to_u64() else panic("not a value") }
  })

  moves = restore(menus, [0; 8], profile.parse(answers, menus), edits)
  moves
    .map(move => {
      mark = if move.is_restored { "*" } else { "" }
      "{mark}{menus.questions[move.answer.question].name}={move.answer.value}"
    })
    .join(" ")
}

const chain = "toggle A at 0\ntoggle B at 1 when A == on\ntoggle C at 2 when B == on"

test "the setting that was first edited last goes back first, and as late as it can" {
  expect restored(chain, "C = on", "A=1 B=1 C=1") == "A=1 B=1 C=1 *B=0 *A=0"
  expect restored(chain, "C = on\nA = off", "A=1 B=1 C=1 A=0") == "A=1 B=1 C=1 *B=0 A=0"
}

test "what an answer needs is left, as is a value that its question doesn't allow" {
  expect restored(chain.replace("when B", "needs B"), "C = on", "A=1 B=1 C=1") == "A=1 B=1 C=1 *A=0"
  expect restored(
    chain.replace("toggle A at 0", "choice A at 0 options on=1"),
    "C = on",
    "A=1 B=1 C=1",
  ) == "A=1 B=1 C=1 *B=0"
}

test "a setting is tried again once another's restore has revealed it" {
  questions = """
    toggle A at 0
    toggle B at 1 when Done == off or A == off
    toggle Done at 2 when A == on and B == on
    """
  expect restored(questions, "Done = on", "A=1 B=1 Done=1") == "A=1 B=1 Done=1 *A=0 *B=0"
}

test "a setting is tried again once another's restore has met the need that it met" {
  questions = """
    toggle A at 0
    toggle B at 1
    toggle Door at 2 when A == on needs A == off or B == on
    """
  expect restored(questions, "Door = on", "A=1 B=1 Door=1") == "A=1 B=1 Door=1 *A=0 *B=0"
}

test "a setting is tried again once another's restore has revealed what it would have hidden" {
  questions = """
    toggle A at 0 when Shut == off
    toggle B at 1 when Shut == off
    toggle Shut at 2 when Door == on
    toggle Door at 3 when A == on and B == on
    toggle Last at 4 when Shut == on and (A == off or B == on)
    """
  expect restored(questions, "Door = on\nShut = on\nLast = on", "A=1 B=1 Door=1 Shut=1 Last=1")
    == "A=1 B=1 Door=1 *A=0 *B=0 Shut=1 Last=1"
}

test "a restore can go early, if a later edit brings back the bits that it takes away" {
  questions = """
    number Code at 0 width 2 when Shut == off
    toggle Low at 0 bit 0
    toggle Door at 1 when Code == 3
    toggle Shut at 2
    toggle Gate at 3 when Low == on and Shut == on
    """
  expect restored(
    questions,
    "Door = on\nShut = on\nGate = on\nLow = off",
    "Code=3 Door=1 Low=1 Shut=1 Gate=1 Low=0",
  ) == "Code=3 Door=1 *Code=0 Low=1 Shut=1 Gate=1 Low=0"
}

test "a restore never takes away a requested answer that shares its bits" {
  questions = "number Mode at 0 range 0..3\ntoggle Boost at 0 bit 0 when Mode == 3"
  expect restored(questions, "Boost = on", "Mode=3 Boost=1") == "Mode=3 Boost=1"
}

const summed_chain = "{chain}\nchecksum Sum at 7 over 0..2"

test "a restore is held back if the checksum would then change a locked bit" {
  questions = "{summed_chain}\ntoggle Fuse at 7 bit 1 locked"
  expect restored(
    questions.replace("0..2", "0..3\nnumber D at 3"),
    "C = on\nD = 1",
    "A=1 B=1 C=1 D=1",
  ) == "A=1 B=1 C=1 D=1"
}

test "restores go on while the checksum breaks a rule, since they may mend that" {
  questions = "{summed_chain}\ntoggle Fuse at 7 bit 1 locked"
  expect restored(questions, "C = on", "A=1 B=1 C=1") == "A=1 B=1 C=1 *B=0 *A=0"
}

test "a setting is tried again once another's restore has changed the sum" {
  questions = """
    number A at 0
    number B at 1
    number C at 2 when A == 1 and B == 2
    checksum Sum at 7 over 0..2
    number Raw at 7
    toggle Turbo at 3 needs Raw != 7
    """
  expect restored(questions, "C = 6\nTurbo = off", "A=1 B=2 C=6") == "A=1 B=2 C=6 *A=0 *B=0"
}

test "a setting that the checksum has the last word on isn't restored" {
  questions = "toggle A at 7\nnumber B at 1 when A == on\nchecksum Sum at 7 over 0..2"
  expect restored(questions, "B = 5", "A=1 B=5") == "A=1 B=5"
  expect restored(questions.replace("0..2", "2..2"), "B = 5", "A=1 B=5") == "A=1 B=5"
}

test "a restore can go early, if the checksum brings back the bits that a later edit changes" {
  questions = """
    number Word at 6 width 16 when Shut == off
    toggle Shut at 7 bit 0
    toggle A at 0 when Word == 1
    toggle B at 1 when Shut == on
    checksum Sum at 7 over 2..6
    """
  expect restored(questions, "A = on\nB = on", "Word=1 A=1 Shut=1 B=1")
    == "Word=1 A=1 *Word=0 Shut=1 B=1"
}

const roomy = Budget { extra_edits: 99, states: 100_000 }

// Returns how many restores there were, and how many of those came before one of the plan's edits.
fn check_against_model(world: World, edits: [Answer]) -> (Int, Int) {
  given = Inputs.of(world)
  moves = restore(given.menus, given.start, given.requests, edits)
  expect moves.map(move => (Int(move.answer.question), i128(move.answer.value), move.is_restored))
    == world.put_back(for_model(edits))

  last_planned = moves.find_last_where(move => not move.is_restored) else 0
  (moves.size - edits.size, moves[..last_planned].count(move => move.is_restored))
}

test "the search's plans get the same restores as the model gives them" {
  set_time_limit(120s)
  family = each(Family.all)
  var restore_count = 0
  for seed in 0..2500 {
    world = family.draw(u64(seed))
    plan = Inputs.of(world).plan(roomy) catch _ { continue }
    restore_count += check_against_model(world, plan.edits).0
  }

  expect restore_count > 100
}

test "plans for menus with a checksum get the same restores as the model gives them" {
  set_time_limit(120s)
  var swayed_count = 0
  for seed in 0..5000 {
    world = worlds.summed(u64(seed))
    plan = Inputs.of(world).plan(roomy) catch _ { continue }
    unsummed = World { ..world, sum: none }
    swayed_count += Int(
      check_against_model(world, plan.edits) != check_against_model(unsummed, plan.edits)
    )
  }

  expect swayed_count > 50
}

// A plan that wanders has far more restores that get in each other's way than a shortest one.
test "long plans that wander through the menus get the same restores as the model gives them" {
  set_time_limit(120s)
  family = each(Family.all)
  has_sum = each(false, true)
  var early_count = 0
  for seed in 0..2000 {
    var rng = random.new(u64(seed))
    var world = World { ..family.draw(rng.next()), requests: [] }
    if has_sum { world = worlds.with_sum(edit rng, world) }
    var now = model.Progress { block: world.start }, edits = List<Answer>()
    for _ in 0..25 {
      question = rng.below(world.settings.size)
      value = rng.choice(world.settings[question].values()) else panic("it allows some value")
      now = world.edited(now, question, value) else continue
      edits.push(Answer { question, value: u64(value) })
    }

    // The profile asks for some of what the plan happens to have done.
    for index, setting in copy world.settings {
      value = setting.value_in(now.block)
      if not setting.allows(value) or rng.below(3) > 0 { continue }
      world.requests.push((index, value))
      if world.end_of(for_model(edits)) is none { world.requests.pop() }
    }

    early_count += check_against_model(world, edits).1
  }

  expect early_count > 10
}
