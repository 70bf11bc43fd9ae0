// These tests run the real main on a simulated machine. They cover its arguments, files and limits,
// and the files in command/ each cover one more subject, with the helpers that are here.
import server/scenarios {
  CommandResult, check_all_or_nothing, check_concurrent, read_file_bytes, run_command, write_file,
}
import ./model { World }
import ./worlds { Family }

const menu_text = """
  size 6
  toggle Expert at 0
  choice Mode at 1 options AHCI=0 RAID=1 when Expert == on
  number Raw at 2
  toggle Fuse at 2 bit 0 locked
  toggle Debug at 3 bit 0 when Fuse == on
  toggle Latch at 3 bit 1 when Latch == off
  toggle Behind at 3 bit 2 when Latch == on
  toggle Twin at 0
  """

const start: List<u8> = [0, 0, 0, 0xf0, 0xab, 0xcd]
pub const command = "menus block profile -o out"

pub fn with_inputs(menus: Str, block: [u8], answers: Str, scene: fn()) {
  files: [(Str, [u8])] = [("menus", menus), ("block", block), ("profile", answers)]
  scenarios.run(main, autostart: false, files: files, scene)
}

fn with_profile(answers: Str, scene: fn()) { with_inputs(menu_text, start, answers, scene) }

pub fn expect_applied(block: [u8], listed: Str, options: Str = "") {
  expect run_command("{command}{options}") == CommandResult { stdout: "{listed}\n" }
  expect read_file_bytes("out") == block
}

pub fn expect_refusal(arguments: Str, exit_code: u8, message: Str) {
  expect run_command(arguments) == CommandResult { exit_code, stderr: "setup-bytes: {message}\n" }
  expect read_file_bytes("out") is none
}

test "a profile is applied and listed, and applying it again changes nothing" with scenarios {
  with_profile("Mode = RAID", () => {
    listed = """
      extra     Expert: off -> on (needed for Mode)
      requested Mode: AHCI -> RAID
      shared    Twin: off -> on
      byte      0x0000: 00 -> 01
      byte      0x0001: 00 -> 01
      edits     1 requested and 1 extra, with 2 bytes changed
      """
    expect run_command(command) == CommandResult { stdout: "{listed}\n" }
    expect read_file_bytes("out") == [1, 1, 0, 0xf0, 0xab, 0xcd]
    expect read_file_bytes("block") == start
    expect run_command("menus out profile -o again").stdout.starts_with("kept      Mode: RAID\n")
    expect read_file_bytes("again") == read_file_bytes("out")
  })
}

test "an impossible profile is explained, and nothing is written" with scenarios {
  (answers, message) = each(
    ("Raw = 1", "Raw = 1 would change Fuse, which is locked"),
    ("Expert = on\nTwin = off", "Expert = on and Twin = off give the same bits different values"),
    ("Debug = on", "Debug = on can't be entered, as no edits reveal it (shown when: Fuse == on)"),
    (
      "Behind = on\nLatch = off",
      "no order of edits leaves all of these in place: Behind = on, Latch = off",
    ),
  )
  with_profile("Mode = RAID\n{answers}", () => expect_refusal(command, 1, message))
}

test "a refusal leaves an earlier output as it was" with scenarios {
  (answers, options, exit_code) = each(
    ("Debug = on", "", 1),
    ("Mode = IDE", "", 2),
    ("Mode = RAID", " --max-extra many", 2),
    ("Mode = RAID", " --max-extra 0", 3),
  )
  with_profile(answers, () => {
    write_file("out", "old")
    refusal = run_command("{command}{options}")
    expect refusal.exit_code == u8(exit_code) and refusal.stdout == ""
    expect read_file_bytes("out") == "old".bytes
  })
}

test "a search that reaches a limit says which" with scenarios {
  with_profile("Mode = RAID", () => {
    expect_refusal("{command} --max-extra 0", 3, "gave up: no plan was found within --max-extra 0")
    expect_refusal(
      "{command} --max-states 0",
      3,
      "gave up: the search didn't finish within --max-states 0",
    )
  })
}

// Each of 24 pages takes an extra edit to reach, but the first.
test "a search that runs out of states names --max-extra too, if that may be too low"
    with scenarios {
  set_time_limit(120s)
  pages = List.filled_by(24, at => {
    "number V{at} at {at + 2} when Core == {at / 4} and Point == {at % 4}\n"
  })

  menus = "size 26\nnumber Core at 0 range 0..5\nnumber Point at 1 range 0..3\n{pages.join("")}"
  with_inputs(menus, [0; 26], List.filled_by(24, at => "V{at} = 5\n").join(""), () => {
    expect_refusal(
      "{command} --max-extra 15",
      3,
      "gave up: the search didn't finish within --max-states 200000, and --max-extra 15 may be too low",
    )
    expect run_command("{command} --max-extra 23").exit_code == 0
  })
}

test "bad input is refused" with scenarios {
  with_profile("\nMode = IDE", () => {
    expect_refusal(command, 2, "profile:2: Mode can't be IDE: its options are AHCI, RAID")
    expect_refusal("profile block profile -o out", 2, "profile:2: expected `size`, but found Mode")
    write_file("profile", "")
    expect_refusal("menus gone profile -o out", 2, `"gone": no such file or folder`)
    write_file("block", start[1..])
    expect_refusal(command, 2, "block is shorter than the menus' size of 6")
    write_file("block", start + [0])
    expect_refusal(command, 2, "block is longer than the menus' size of 6")
  })
}

test "an input is never overwritten" with scenarios {
  input = each("menus", "block", "profile")
  with_profile("Mode = RAID", () => {
    expect_refusal(
      "menus block profile -o ./{input}",
      2,
      "the output would replace {input}, which is an input",
    )
  })
}

test "nothing is listed if the block can't be saved" with scenarios {
  with_profile("Mode = RAID", () => {
    expect_refusal("menus block profile -o gone/out", 4, `"gone/out": no such file or folder`)
  })
}

test "whatever fails, the output is the old file or the whole new block" with scenarios {
  with_profile("Mode = RAID", () => {
    write_file("out", "old")
    check_all_or_nothing(command)
  })
}

test "two runs with one output act as if one came after the other" with scenarios {
  with_profile("Mode = RAID", () => {
    write_file("other", "Raw = 2")
    check_concurrent(command, "menus block other -o out")
  })
}

test "a number with too many values to try isn't called impossible" with scenarios {
  menus = """
    size 6
    number Wide at 0 width 32 step 6
    toggle Odd at 0 bit 0 when never
    toggle Door at 4 when Odd == on
    """
  with_inputs(menus, start, "Door = on", () => {
    expect_refusal(
      command,
      3,
      "gave up: a number that shares its bits has too many values to try them all",
    )
  })
}

test "an answer that's hidden for good is named, though another involves a long number"
    with scenarios {
  menus = """
    size 6
    number Base at 0 width 32 step 16
    toggle High at 3 bit 7
    toggle Map at 4 when High == on
    toggle Debug at 5 when never
    """
  with_inputs(menus, start, "Map = on\nDebug = on", () => {
    expect_refusal(
      command,
      1,
      "Debug = on can't be entered, as no edits reveal it (shown when: never)",
    )
  })
}

const raid_menus = """
  size 3
  choice SataMode at 0 options AHCI=0 RAID=1
  choice LinkSpeed at 1 options auto=0 gen1=1 gen2=2 when SataMode == AHCI
  choice RaidLevel at 1 options stripe=0 mirror=1 when SataMode == RAID
  toggle Rebuild at 2 when RaidLevel == mirror
  """

const mirror_and_rebuild = "RaidLevel = mirror\nRebuild = on"

test "an answer is entered at its own question, and not at one that shares its byte"
    with scenarios {
  listed = """
    extra     SataMode: AHCI -> RAID (needed for RaidLevel)
    requested RaidLevel: stripe -> mirror
    requested Rebuild: off -> on
    shared    LinkSpeed: auto -> gen1
    byte      0x0000: 00 -> 01
    byte      0x0001: 00 -> 01
    byte      0x0002: 00 -> 01
    edits     2 requested and 1 extra, with 3 bytes changed
    """
  with_inputs(raid_menus, [0, 0, 0], mirror_and_rebuild, () => expect_applied([1, 1, 1], listed))
}

test "an answer that only an extra edit could store is impossible" with scenarios {
  with_inputs(raid_menus.replace("RAID=1", "RAID=1 locked"), [0, 0, 0], mirror_and_rebuild, () => {
    expect_refusal(
      command,
      1,
      "RaidLevel = mirror can't be entered, as no edits reveal it (shown when: SataMode == RAID)",
    )
  })
}

test "an answer whose own question is past --max-extra isn't called impossible" with scenarios {
  menus = raid_menus
    .replace("size 3", "size 4\ntoggle Expert at 3")
    .replace("RAID=1", "RAID=1 when Expert == on")
  with_inputs(menus, [0, 0, 0, 0], mirror_and_rebuild, () => {
    expect_refusal("{command} --max-extra 1", 3, "gave up: no plan was found within --max-extra 1")
  })
}

test "an answer that the block had is entered again if an extra edit disturbs it" with scenarios {
  menus = raid_menus.replace(
    "Rebuild at 2 when RaidLevel == mirror",
    "Retrain at 2 when LinkSpeed == gen2 and SataMode == AHCI",
  )
  listed = """
    extra     LinkSpeed: gen1 -> gen2 (needed for Retrain)
    requested Retrain: off -> on
    extra     SataMode: AHCI -> RAID (needed for RaidLevel)
    requested RaidLevel: raw(2) -> mirror
    shared    LinkSpeed: gen2 -> gen1
    byte      0x0000: 00 -> 01
    byte      0x0002: 00 -> 01
    warning   Retrain has its answer but is hidden (shown when: LinkSpeed == gen2 and SataMode == AHCI)
    edits     2 requested and 2 extra, with 2 bytes changed
    """
  with_inputs(menus, [0, 1, 0], "RaidLevel = mirror\nRetrain = on", () => {
    expect_applied([1, 1, 1], listed)
  })
}

test "an answer that an extra edit has stored is entered all the same" with scenarios {
  menus = "size 1\nnumber Mode at 0 range 0..3\ntoggle Boost at 0 bit 0 when Mode == 3"
  listed = """
    extra     Mode: 0 -> 3 (needed for Boost)
    requested Boost: on -> on
    byte      0x0000: 00 -> 03
    edits     1 requested and 1 extra, with 1 byte changed
    """
  with_inputs(menus, [0], "Boost = on", () => expect_applied([3], listed))
}

test "two answers on the same bits are met by entering either" with scenarios {
  listed = """
    requested LinkSpeed: auto -> gen1
    shared    RaidLevel: stripe -> mirror
    byte      0x0001: 00 -> 01
    warning   RaidLevel has its answer but is hidden (shown when: SataMode == RAID)
    edits     1 requested and 0 extra, with 1 byte changed
    """
  with_inputs(raid_menus, [0, 0, 0], "RaidLevel = mirror\nLinkSpeed = gen1", () => {
    expect_applied([0, 1, 0], listed)
  })
}

test "a hidden answer that no edit disturbs is kept" with scenarios {
  listed = """
    requested Rebuild: off -> on
    kept      RaidLevel: mirror
    byte      0x0002: 00 -> 01
    warning   RaidLevel has its answer but is hidden (shown when: SataMode == RAID)
    edits     1 requested and 0 extra, with 1 byte changed
    """
  with_inputs(raid_menus, [0, 1, 0], mirror_and_rebuild, () => expect_applied([0, 1, 1], listed))
}

const stray_hash = "put a name with a # in quotes, or add a space before a comment"

test "a # in a menu's name doesn't lose its lock" with scenarios {
  with_inputs("size 1\nmenu Slot#1 locked\ntoggle Fuse at 0\nend\n", [0], "Fuse = on", () => {
    expect_refusal(command, 2, "menus:2: {stray_hash}")
  })
}

test "a # in an answer needs quotes, and doesn't choose another option" with scenarios {
  menus = "#boot order\nsize 1\nchoice Boot at 0 options USB=0 HDD=1 \"HDD#2\"=2\t#two disks\n"
  listed = """
    requested Boot: USB -> HDD#2
    byte      0x0000: 00 -> 02
    edits     1 requested and 0 extra, with 1 byte changed
    """
  with_inputs(menus, [0], "# the second disk\nBoot = HDD#2\n", () => {
    expect_refusal(command, 2, "profile:2: {stray_hash}")
    write_file("profile", `Boot = "HDD#2" # not HDD#1`)
    expect_applied([2], listed)
  })
}

fn with_world(world: World, scene: fn()) {
  with_inputs(world.menu_text(), world.bytes_of(world.start), world.profile_text(), scene)
}

// Runs the scene for each world in turn on one machine, which is quicker than starting many.
fn with_each_world(drawn: [World], scene: fn(World)) {
  scenarios.run(main, autostart: false, () => {
    for world in drawn {
      write_file("menus", world.menu_text())
      write_file("block", world.bytes_of(world.start))
      write_file("profile", world.profile_text())
      scene(world)
    }
  })
}

test "the command writes a block just when the model has a plan, and keeps the rules" (seed: u64)
    with scenarios {
  world = each(Family.all).draw(seed)
  with_world(world, () => {
    write_file("out", "old")
    outcome = run_command(command)
    saved = read_file_bytes("out") else panic("the output is gone")
    if world.least_cost(world.editable()) is some((extra, total)) {
      expect outcome.exit_code == 0 and saved.size == world.size
      expect outcome.stdout.contains("edits     {total - extra} requested and {extra} extra,")
      var end = i128(0), may_change = i128(0)
      for offset, byte in saved { end |= i128(byte) << (8 * offset) }
      for setting in world.settings { may_change |= setting.mask() }
      for setting in world.settings {
        if world.is_locked(setting) { may_change &= ~setting.mask() }
      }

      expect world.holds_answers(end) and world.are_in_effect(end)
      expect (end ^ world.start) & ~may_change == 0
    } else {
      expect outcome.exit_code == 1 and outcome.stdout == "" and saved == "old".bytes
    }
  })
}

test "any block that the command writes has the right checksum, and keeps the rules" (seed: u64)
    with scenarios {
  world = if each(false, true) { worlds.tangled(seed) } else { worlds.summed(seed) }
  options = each("", " --put-back")
  with_world(world, () => {
    exit_code = run_command("{command}{options}").exit_code
    endings = world.endings()
    good_ends = endings.filter(block => world.survives_sealing(block))
    if read_file_bytes("out") is some(saved) {
      expect exit_code == 0 and good_ends.any(block => saved == world.bytes_of(world.sealed(block)))
    } else if exit_code == 1 {
      expect good_ends.is_empty()
    } else if endings.is_empty() {
      expect exit_code == 3 and world.requests.any(((index, _)) => world.rests_on_the_sum(index))
    } else {
      expect exit_code == 3 and good_ends.size < endings.size
    }
  })
}

test "exit code 1 means that no edits, at any question, would work once the checksum is stored"
    with scenarios {
  set_time_limit(120s)
  is_tangled = each(false, true)
  drawn = List.filled_by(1000, seed => {
    if is_tangled { worlds.tangled(u64(seed)) } else { worlds.summed(u64(seed)) }
  })

  var refusal_count = 0
  with_each_world(drawn, world => {
    if run_command(command).exit_code != 1 { return }
    expect not world.is_possible()
    refusal_count += 1
  })

  expect refusal_count > 50
}

test "giving up names --max-extra whenever the model's shortest plan is past it" with scenarios {
  set_time_limit(120s)
  family = each(Family.all)
  var plan_count = 0
  with_each_world(List.filled_by(300, seed => family.draw(u64(seed))), world => {
    (extra_edits, _) = world.least_cost(world.editable()) else return
    if extra_edits == 0 { return }
    plan_count += 1
    limit = "--max-extra {extra_edits - 1}"
    for states in [0, 1, 3, 10, 1000] {
      refusal = run_command("{command} {limit} --max-states {states}")
      expect refusal.exit_code == 3 and refusal.stderr.contains(limit)
    }
  })

  expect plan_count > 30
}

// The bytes that mean most to the parsers.
table Damage | text: Str {
  removed    | ""
  digit      | "9"
  zero       | "0"
  blank      | " "
  newline    | "\n"
  quote      | "\""
  comment    | "#"
  bracket    | "("
}

test "damaged menus are applied or refused, and never crash it" (position: u16, damage: Damage)
    with scenarios {
  at = Int(position) % menu_text.size
  damaged = "{menu_text[..at]}{damage.text}{menu_text[at + 1..]}"
  with_inputs(damaged, start, "Mode = RAID\nRaw = 2\nBehind = on", () => {
    exit_code = run_command(command).exit_code
    expect exit_code <= 2 and (exit_code == 0) == (read_file_bytes("out") is not none)
  })
}
