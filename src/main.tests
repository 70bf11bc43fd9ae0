// These tests run the real main on a simulated machine. They cover its arguments, files and limits,
// and the files in command/ each cover one more subject, with the helpers that are here.
import server/scenarios {
  CommandResult, check_all_or_nothing, check_concurrent, read_file_bytes, run_command, write_file,
}

const menu_text = """
  size 6
  toggle Expert at 0
  choice Mode at 1 options AHCI=0 RAID=1 when Expert == on
  number Raw at 2
  toggle Fuse at 2 bit 0 locked
  toggle Debug at 3 bit 0 when Fuse == on
  toggle Latch at 3 bit 1 when Latch == off
  toggle Behind at 3 bit 2 when Latch == on
  toggle Twin at 0
  """

const start: List<u8> = [0, 0, 0, 0xf0, 0xab, 0xcd]
pub const command = "menus block profile -o out"

pub fn with_machine(files: [(Str, [u8])], scene: fn()) {
  scenarios.run(main, autostart: false, files: files, scene)
}

pub fn with_inputs(menus: Str, block: [u8], answers: Str, scene: fn()) {
  with_machine([("menus", menus), ("block", block), ("profile", answers)], scene)
}

fn with_profile(answers: Str, scene: fn()) { with_inputs(menu_text, start, answers, scene) }

pub fn expect_applied(block: [u8], listed: Str, options: Str = "") {
  expect run_command("{command}{options}") == CommandResult { stdout: "{listed}\n" }
  expect read_file_bytes("out") == block
}

pub fn expect_refusal(arguments: Str, exit_code: u8, message: Str) {
  expect run_command(arguments) == CommandResult { exit_code, stderr: "setup-bytes: {message}\n" }
  expect read_file_bytes("out") is none
}

test "a profile is applied and listed, and applying it again changes nothing" with scenarios {
  with_profile("Mode = RAID", () => {
    listed = """
      extra     Expert: off -> on (needed for Mode)
      requested Mode: AHCI -> RAID
      shared    Twin: off -> on
      byte      0x0000: 00 -> 01
      byte      0x0001: 00 -> 01
      edits     1 requested and 1 extra, with 2 bytes changed
      """
    expect run_command(command) == CommandResult { stdout: "{listed}\n" }
    expect read_file_bytes("out") == [1, 1, 0, 0xf0, 0xab, 0xcd]
    expect read_file_bytes("block") == start
    expect run_command("menus out profile -o again").stdout.starts_with("kept      Mode: RAID\n")
    expect read_file_bytes("again") == read_file_bytes("out")
  })
}

test "a number can cross a byte's edge, and the bits around it are kept" with scenarios {
  menus = "size 2\nnumber Fan at 0 bit 6 width 4 range 0..12 step 3\n"
  listed = """
    requested Fan: 9 -> 6
    byte      0x0000: 7f -> bf
    byte      0x0001: 7e -> 7d
    edits     1 requested and 0 extra, with 2 bytes changed
    """
  with_inputs(menus, [0x7f, 0x7e], "Fan = 0x6\n", () => expect_applied([0xbf, 0x7d], listed))
}

test "a condition compares stored values, whatever the options are called" with scenarios {
  menus = """
    size 2
    choice Speed at 0 options 3200=0 2400=1 1600=2
    toggle Relax at 1 when Speed > 2400
    """
  listed = """
    extra     Speed: 3200 -> 1600 (needed for Relax)
    requested Relax: off -> on
    byte      0x0000: 00 -> 02
    byte      0x0001: 00 -> 01
    edits     1 requested and 1 extra, with 2 bytes changed
    """
  with_inputs(menus, [0, 0], "Relax = on\n", () => expect_applied([2, 1], listed))
}

test "an impossible profile is explained, and nothing is written" with scenarios {
  (answers, message) = each(
    ("Raw = 1", "Raw = 1 would change Fuse, which is locked"),
    ("Expert = on\nTwin = off", "Expert = on and Twin = off give the same bits different values"),
    ("Debug = on", "Debug = on can't be entered, as no edits reveal it (shown when: Fuse == on)"),
    (
      "Behind = on\nLatch = off",
      "no order of edits leaves all of these in place: Behind = on, Latch = off",
    ),
  )
  with_profile("Mode = RAID\n{answers}", () => expect_refusal(command, 1, message))
}

test "an answer that's hidden for good is named, though another involves a long number"
    with scenarios {
  menus = """
    size 6
    number Base at 0 width 32 step 16
    toggle High at 3 bit 7
    toggle Map at 4 when High == on
    toggle Debug at 5 when never
    """
  with_inputs(menus, start, "Map = on\nDebug = on", () => {
    expect_refusal(
      command,
      1,
      "Debug = on can't be entered, as no edits reveal it (shown when: never)",
    )
  })
}

test "a search that reaches a limit says which" with scenarios {
  with_profile("Mode = RAID", () => {
    expect_refusal("{command} --max-extra 0", 3, "gave up: no plan was found within --max-extra 0")
    expect_refusal(
      "{command} --max-states 0",
      3,
      "gave up: the search didn't finish within --max-states 0",
    )
  })
}

// Each of 24 pages takes an extra edit to reach, but the first.
test "a search that runs out of states names --max-extra too, if that may be too low"
    with scenarios {
  set_time_limit(120s)
  pages = List.filled_by(24, at => {
    "number V{at} at {at + 2} when Core == {at / 4} and Point == {at % 4}\n"
  })

  menus = "size 26\nnumber Core at 0 range 0..5\nnumber Point at 1 range 0..3\n{pages.join("")}"
  with_inputs(menus, [0; 26], List.filled_by(24, at => "V{at} = 5\n").join(""), () => {
    expect_refusal(
      "{command} --max-extra 15",
      3,
      "gave up: the search didn't finish within --max-states 200000, and --max-extra 15 may be too low",
    )
    expect run_command("{command} --max-extra 23").exit_code == 0
  })
}

test "a number with too many values to try isn't called impossible" with scenarios {
  menus = """
    size 6
    number Wide at 0 width 32 step 6
    toggle Odd at 0 bit 0 when never
    toggle Door at 4 when Odd == on
    """
  with_inputs(menus, start, "Door = on", () => {
    expect_refusal(
      command,
      3,
      "gave up: a number that shares its bits has too many values to try them all",
    )
  })
}

test "bad input is refused" with scenarios {
  with_profile("\nMode = IDE", () => {
    expect_refusal(command, 2, "profile:2: Mode can't be IDE: its options are AHCI, RAID")
    expect_refusal("profile block profile -o out", 2, "profile:2: expected `size`, but found Mode")
    write_file("profile", "")
    expect_refusal("menus gone profile -o out", 2, `"gone": no such file or folder`)
    write_file("block", start[1..])
    expect_refusal(command, 2, "block is shorter than the menus' size of 6")
    write_file("block", start + [0])
    expect_refusal(command, 2, "block is longer than the menus' size of 6")
  })
}

const stray_hash = "put a name with a # in quotes, or add a space before a comment"

test "a # in a menu's name doesn't lose its lock" with scenarios {
  with_inputs("size 1\nmenu Slot#1 locked\ntoggle Fuse at 0\nend\n", [0], "Fuse = on", () => {
    expect_refusal(command, 2, "menus:2: {stray_hash}")
  })
}

test "a # in an answer needs quotes, and doesn't choose another option" with scenarios {
  menus = "#boot order\nsize 1\nchoice Boot at 0 options USB=0 HDD=1 \"HDD#2\"=2\t#two disks\n"
  listed = """
    requested Boot: USB -> HDD#2
    byte      0x0000: 00 -> 02
    edits     1 requested and 0 extra, with 1 byte changed
    """
  with_inputs(menus, [0], "# the second disk\nBoot = HDD#2\n", () => {
    expect_refusal(command, 2, "profile:2: {stray_hash}")
    write_file("profile", `Boot = "HDD#2" # not HDD#1`)
    expect_applied([2], listed)
  })
}

// The bytes that mean most to the parsers.
table Damage | text: Str {
  removed    | ""
  digit      | "9"
  zero       | "0"
  blank      | " "
  newline    | "\n"
  quote      | "\""
  comment    | "#"
  bracket    | "("
}

test "damaged menus are applied or refused, and never crash it" (position: u16, damage: Damage)
    with scenarios {
  at = Int(position) % menu_text.size
  damaged = "{menu_text[..at]}{damage.text}{menu_text[at + 1..]}"
  with_inputs(damaged, start, "Mode = RAID\nRaw = 2\nBehind = on", () => {
    exit_code = run_command(command).exit_code
    expect exit_code <= 2 and (exit_code == 0) == (read_file_bytes("out") is not none)
  })
}

test "an input is never overwritten" with scenarios {
  input = each("menus", "block", "profile")
  with_profile("Mode = RAID", () => {
    expect_refusal(
      "menus block profile -o ./{input}",
      2,
      "the output would replace {input}, which is an input",
    )
  })
}

test "the starting block keeps its bytes when OUT is another path to it" with scenarios {
  with_inputs("size 1\ntoggle Beep at 0\n", [0], "Beep = on\n", () => {
    expect_refusal(
      "menus block profile -o ./block",
      2,
      "the output would replace block, which is an input",
    )
    expect read_file_bytes("block") == [0]
  })
}

test "a refusal leaves an earlier output as it was" with scenarios {
  (answers, options, exit_code) = each(
    ("Debug = on", "", 1),
    ("Mode = IDE", "", 2),
    ("Mode = RAID", " --max-extra many", 2),
    ("Mode = RAID", " --max-extra 0", 3),
  )
  with_profile(answers, () => {
    write_file("out", "old")
    refusal = run_command("{command}{options}")
    expect refusal.exit_code == u8(exit_code) and refusal.stdout == ""
    expect read_file_bytes("out") == "old".bytes
  })
}

test "nothing is listed if the block can't be saved" with scenarios {
  with_profile("Mode = RAID", () => {
    expect_refusal("menus block profile -o gone/out", 4, `"gone/out": no such file or folder`)
  })
}

test "whatever fails, the output is the old file or the whole new block" with scenarios {
  with_profile("Mode = RAID", () => {
    write_file("out", "old")
    check_all_or_nothing(command)
  })
}

test "two runs with one output act as if one came after the other" with scenarios {
  with_profile("Mode = RAID", () => {
    write_file("other", "Raw = 2")
    check_concurrent(command, "menus block other -o out")
  })
}
