import codec
import ./candidates { Cutoff }
import ./editor
import ./inputs { Inputs, for_model }
import ./lines
import ./menu_file
import ./model
import ./planner { Plan }
import ./put_back
import ./profile
import ./seal
import ./worlds { Family }
import ./search { Budget }

const storage_menus = """
  size 3
  toggle Expert at 0
  choice Mode at 1 options AHCI=0 RAID=1 when Expert == on
  choice Speed at 2 options auto=0 slow=1 fast=3 when Mode == AHCI
  choice Level at 2 options stripe=0 mirror=1 when Mode == RAID
  """

fn listing_for(
  start: [u8],
  answers: Str,
  states: Size = 1000,
  menu_text: Str = storage_menus,
) -> List<Text> {
  menus = menu_file.parse(menu_text)
  requests = profile.parse(answers, menus)
  plan = planner.plan(menus, start, requests, Budget { extra_edits: 9, states })
  end = editor.apply(menus, start, requests, plan.edits)
  moves = put_back.unrestored(plan.edits)
  run = Run { menus, start, end, requests, moves, is_shortest: plan.is_shortest }
  run.listing().text(menus).lines().map(line => "{line}")
}

test "edits are in order, and each extra one says what needed it" {
  expect listing_for([0, 0, 0], "Level = mirror\nExpert = off") == [
    "extra     Expert: off -> on (needed for Mode)",
    "extra     Mode: AHCI -> RAID (needed for Level)",
    "requested Level: stripe -> mirror",
    "requested Expert: on -> off",
    "shared    Speed: auto -> slow",
    "byte      0x0001: 00 -> 01",
    "byte      0x0002: 00 -> 01",
    "edits     2 requested and 2 extra, with 2 bytes changed",
  ]
}

test "an extra edit that reveals nothing is needed for the first answer that it puts in effect" {
  menus = menu_file.parse("""
    size 4
    toggle Power at 0
    toggle Port at 1 needs Power == on
    toggle Wake at 2 needs Port == on
    toggle Free at 3
    """)
  (answers, name) = each(("Wake = on\nPort = on", "Wake"), ("Port = on\nWake = on", "Port"))
  requests = profile.parse("Free = off\n{answers}", menus)
  moves = [Move { answer: Answer { question: 0, value: 1 } }]
  run = Run { menus, start: [0, 1, 1, 0], end: [1, 1, 1, 0], requests, moves, is_shortest: true }
  expect run.listing().text(menus).starts_with("extra     Power: off -> on (needed for {name})\n")
}

test "an answer that already holds needs no edit, even if it's hidden" {
  expect listing_for([0, 0, 0], "Level = stripe") == [
    "kept      Level: stripe",
    "warning   Level has its answer but is hidden (shown when: Mode == RAID)",
    "edits     0 requested and 0 extra, with 0 bytes changed",
  ]
}

test "a question that appears with another's leftover value gets a warning" {
  expect listing_for([1, 0, 3], "Mode = RAID")
    .has("warning   Level now shows raw(3), which it doesn't allow")
  expect not listing_for([1, 1, 3], "Expert = off").any(line => line.starts_with("warning"))
}

test "a stored value that's no option isn't listed as the option that's named like it" {
  menu_text = "size 1\nchoice Lanes at 0 options 1=0 2=1 4=2 8=3\nnumber Delay at 0"
  expect listing_for([4], "Lanes = 4", menu_text: menu_text)[0] == "requested Lanes: raw(4) -> 4"
  expect listing_for([0], "Delay = 8", menu_text: menu_text)[1..4] == [
    "shared    Lanes: 1 -> raw(8)",
    "byte      0x0000: 00 -> 08",
    "warning   Lanes now shows raw(8), which it doesn't allow",
  ]
}

type Nibble = u8 where it < 16

// Another question's edit can leave any value in a choice's bits.
test "a listed answer reads as an option just when that option is stored" (
  names: [Nibble; 6],
  prefix: Bool,
  stored: Nibble,
) {
  words =
    Set.of(names.map(name => if prefix { "0x{name.to_radix(16, 1)}" } else { "{name}" })).keys()
  options = List.filled_by(words.size, value => "{words[value]}={value}").join(" ")
  menu_text = "size 1\nchoice Lanes at 0 options {options}\nnumber Raw at 0"
  row = listing_for([255], "Raw = {stored}", menu_text: menu_text)[1]
  ["shared", "Lanes:", _, "->", word] = row.words().list() else panic("Lanes isn't listed")
  expect words.find_where(name => name == word)
    == if stored < words.size { Int(stored) } else { none }

  // Nor does a stray value look like an option that the reader hasn't heard of.
  expect stored < words.size or lines.parse_number(word) is none
}

test "a plan that may not be the shortest says so" {
  expect listing_for([0, 0, 0], "Level = mirror", states: 9)
    .has("warning   each extra edit is needed here, but another plan may have fewer")
}

fn value_of(word: Str) -> i128 {
  if word == "off" or word == "on" { return i128(Int(word == "on")) }
  word.trim_prefix("v").trim_prefix("raw(").trim_suffix(")").to_u64() else panic("not a value")
}

// Follows the listing's rows as a reader would, noting the last value given for each question.
fn check_listing(world: model.World, states: Size, cutoff: Cutoff, puts_back: Bool) {
  given = Inputs.of(world)
  plan = given.plan(Budget { extra_edits: 99, states }, cutoff) catch _ { return }
  Inputs { menus, start, requests } = given
  moves = if puts_back {
    put_back.restore(menus, start, requests, plan.edits)
  } else {
    put_back.unrestored(plan.edits)
  }

  answers = moves.map(move => move.answer)
  edited = editor.apply(menus, start, requests, answers)
  survives = world.end_of(for_model(answers)) is some(block) and world.survives_sealing(block)
  end = seal.finish(menus, start, requests, edited) catch _ {
    expect not survives
    return
  }

  expect survives

  var now = model.Progress { block: world.start }
  var told = world.settings.map(setting => setting.value_in(world.start))
  run = Run { menus, start, end, requests, moves, is_shortest: plan.is_shortest, puts_back }
  text = run.listing().text(menus)
  var edits = List<(Int, i128, Bool)>()
  for line in text.lines() {
    [label, name, _, "->", value_text, ..] = line.words().list() else continue
    if label == "byte" or label == "left" or label == "checksum" { continue }
    index = name.trim_prefix("Q").trim_suffix(":").to_int() else panic("not a question's name")
    told[index] = value_of(value_text)
    if label == "shared" { continue }
    expect (label == "requested") == world.requests.has((index, told[index]))
    expect ["requested", "extra", "restored"].has(label)
    edits.push((index, told[index], label == "restored"))
    now = world.edited(now, index, told[index]) else panic("an illegal edit was listed")
  }

  sealed = world.sealed(now.block)
  expect end == world.bytes_of(sealed) and world.is_done(now)
  expect told == world.settings.map(setting => setting.value_in(sealed))

  planned = for_model(plan.edits)
  expect edits
    == if puts_back {
      world.put_back(planned)
    } else {
      planned.map(((index, value)) => (index, value, false))
    }

  restored: Int? = if puts_back { edits.size - planned.size } else { none }
  remarks = text.lines().filter(line => not is_change(line))
  expect remarks.map(line => "{line.cut_text(" (shown when: ").0}")
    == expected_remarks(world, plan, restored, sealed)
}

fn listed_word(setting: model.Setting, value: i128) -> Text {
  is_raw = setting.kind is not :number(_, _, _) and not setting.allows(value)
  if is_raw { "raw({value})" } else { setting.word(value) }
}

fn is_change(line: Str) -> Bool {
  ["requested", "extra", "restored", "shared"].any(label => line.starts_with(label))
}

// Returns the rows that aren't a changed answer, without the conditions that they quote. With
// `--put-back`, `restored` is how many settings were.
fn expected_remarks(world: model.World, plan: Plan, restored: Int?, end: i128) -> List<Text> {
  var rows = List<Text>()
  for index, setting in world.settings {
    value = setting.value_in(world.start)
    is_edited = plan.edits.any(change => change.question == index)
    if world.requests.has((index, value)) and not is_edited {
      rows.push("kept      Q{index}: {setting.word(value)}")
    }
  }

  planned = for_model(plan.edits)
  for index in if restored is none { [] } else { world.left_over(planned, end).sorted() } {
    setting = world.settings[index]
    (from, to) = (setting.value_in(world.start), setting.value_in(end))
    rows.push("left      Q{index}: {listed_word(setting, from)} -> {listed_word(setting, to)}")
  }

  if world.sum is some(sum) and sum.value_in(world.start) != sum.value_in(end) {
    rows.push("checksum  Sum: {sum.value_in(world.start)} -> {sum.value_in(end)}")
  }

  var byte_count = 0
  for offset, from in world.bytes_of(world.start) {
    to = world.bytes_of(end)[offset]
    if from == to { continue }
    byte_count += 1
    rows.push("byte      0x000{offset.to_radix(16, 1)}: {codec.hex([from])} -> {codec.hex([to])}")
  }

  if world.sum is some(sum) and world.sealed(world.start) != world.start {
    (stored, right) = (sum.value_in(world.start), sum.value_in(world.sealed(world.start)))
    rows.push("warning   Sum was wrong in the starting block: {stored}, not {right}")
  }

  for (index, _) in world.requests {
    if not world.is_shown(world.settings[index], end) {
      rows.push("warning   Q{index} has its answer but is hidden")
    }
  }

  for index, setting in world.settings {
    value = setting.value_in(end)
    was_shown = world.is_shown(setting, world.start) and value == setting.value_in(world.start)
    if world.is_shown(setting, end) and not setting.allows(value) and not was_shown {
      rows.push(
        "warning   Q{index} now shows {listed_word(setting, value)}, which it doesn't allow"
      )
    }
  }

  for index, setting in world.settings {
    if world.requests.any(request => request.0 == index) { continue }
    (was, is_now) = (world.is_in_effect(setting, world.start), world.is_in_effect(setting, end))
    is_shared = world.settings.count(other => other.mask() & setting.mask() != 0) > 1
    if was and not is_now { rows.push("warning   Q{index} is no longer in effect") }
    if is_now and not was and (world.is_locked(setting) or is_shared) {
      word = listed_word(setting, setting.value_in(end))
      rows.push("warning   Q{index} is now in effect, as {word}")
    }
  }

  requested = plan.edits.count(change => world.requests.has((change.question, change.value)))
  extra = plan.edits.size - requested
  if extra > 0 and not plan.is_shortest {
    rows.push("warning   each extra edit is needed here, but another plan may have fewer")
  }

  bytes = if byte_count == 1 { "1 byte" } else { "{byte_count} bytes" }
  count = restored
    else return rows + ["edits     {requested} requested and {extra} extra, with {bytes} changed"]
  rows
    + ["edits     {requested} requested, {extra} extra and {count} restored, with {bytes} changed"]
}

test "the listed edits make the new block, and every answer that changed is listed" {
  set_time_limit(120s)

  // With 10 states, most plans come from the greedy search.
  (states, cutoff) =
    each((10, Cutoff {}), (100_000, Cutoff {}), (100_000, Cutoff { combinations: 1, steps: 0 }))
  family = each(Family.all)
  puts_back = each(false, true)
  for seed in 0..1000 {
    check_listing(family.draw(u64(seed)), states, cutoff, puts_back)
  }
}

test "a block with a checksum is listed truly, and is refused just where it would break a rule" {
  set_time_limit(120s)
  puts_back = each(false, true)
  for seed in 0..3000 {
    check_listing(worlds.summed(u64(seed)), 100_000, Cutoff {}, puts_back)
  }
}
