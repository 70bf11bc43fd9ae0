// These tests run the real main on a simulated machine.
import server/scenarios {
  CommandResult, check_all_or_nothing, check_concurrent, read_file_bytes, run_command, write_file,
}
import ./worlds { Family }

const menu_text = """
  size 6
  toggle Expert at 0
  choice Mode at 1 options AHCI=0 RAID=1 when Expert == on
  number Raw at 2
  toggle Fuse at 2 bit 0 locked
  toggle Debug at 3 bit 0 when Fuse == on
  toggle Latch at 3 bit 1 when Latch == off
  toggle Behind at 3 bit 2 when Latch == on
  toggle Twin at 0
  """

const start: List<u8> = [0, 0, 0, 0xf0, 0xab, 0xcd]
const command = "menus block profile -o out"

fn with_profile(answers: Str, scene: fn()) {
  scenarios.run(main, autostart: false, files: [("menus", menu_text), ("profile", answers)], () => {
    write_file("block", start)
    scene()
  })
}

fn expect_refusal(arguments: Str, exit_code: u8, message: Str) {
  expect run_command(arguments) == CommandResult { exit_code, stderr: "setup-bytes: {message}\n" }
  expect read_file_bytes("out") is none
}

test "a profile is applied and listed, and applying it again changes nothing" with scenarios {
  with_profile("Mode = RAID", () => {
    listed = """
      extra     Expert: off -> on (needed for Mode)
      requested Mode: AHCI -> RAID
      shared    Twin: off -> on
      byte      0x0000: 00 -> 01
      byte      0x0001: 00 -> 01
      edits     1 requested and 1 extra, with 2 bytes changed
      """
    expect run_command(command) == CommandResult { stdout: "{listed}\n" }
    expect read_file_bytes("out") == [1, 1, 0, 0xf0, 0xab, 0xcd]
    expect read_file_bytes("block") == start
    expect run_command("menus out profile -o again").stdout.starts_with("kept      Mode: RAID\n")
    expect read_file_bytes("again") == read_file_bytes("out")
  })
}

test "an impossible profile is explained, and nothing is written" with scenarios {
  (answers, message) = each(
    ("Raw = 1", "Raw = 1 would change Fuse, which is locked"),
    ("Expert = on\nTwin = off", "Expert = on and Twin = off give the same bits different values"),
    ("Debug = on", "Debug = on can't be entered, as no edits reveal it (shown when: Fuse == on)"),
    (
      "Behind = on\nLatch = off",
      "no order of edits leaves all of these in place: Behind = on, Latch = off",
    ),
  )
  with_profile("Mode = RAID\n{answers}", () => expect_refusal(command, 1, message))
}

test "a refusal leaves an earlier output as it was" with scenarios {
  (answers, options, exit_code) = each(
    ("Debug = on", "", 1),
    ("Mode = IDE", "", 2),
    ("Mode = RAID", " --max-extra many", 2),
    ("Mode = RAID", " --max-extra 0", 3),
  )
  with_profile(answers, () => {
    write_file("out", "old")
    refusal = run_command("{command}{options}")
    expect refusal.exit_code == u8(exit_code) and refusal.stdout == ""
    expect read_file_bytes("out") == "old".bytes
  })
}

test "a search that reaches a limit says which" with scenarios {
  with_profile("Mode = RAID", () => {
    expect_refusal("{command} --max-extra 0", 3, "gave up: no plan was found within --max-extra 0")
    expect_refusal(
      "{command} --max-states 0",
      3,
      "gave up: the search didn't finish within --max-states 0",
    )
  })
}

test "bad input is refused" with scenarios {
  with_profile("\nMode = IDE", () => {
    expect_refusal(command, 2, "profile:2: Mode can't be IDE: its options are AHCI, RAID")
    expect_refusal("profile block profile -o out", 2, "profile:2: expected `size`, but found Mode")
    write_file("profile", "")
    expect_refusal("menus gone profile -o out", 2, `"gone": no such file or folder`)
    write_file("block", start[1..])
    expect_refusal(command, 2, "block is shorter than the menus' size of 6")
    write_file("block", start + [0])
    expect_refusal(command, 2, "block is longer than the menus' size of 6")
  })
}

test "an input is never overwritten" with scenarios {
  input = each("menus", "block", "profile")
  with_profile("Mode = RAID", () => {
    expect_refusal(
      "menus block profile -o ./{input}",
      2,
      "the output would replace {input}, which is an input",
    )
  })
}

test "nothing is listed if the block can't be saved" with scenarios {
  with_profile("Mode = RAID", () => {
    expect_refusal("menus block profile -o gone/out", 4, `"gone/out": no such file or folder`)
  })
}

test "whatever fails, the output is the old file or the whole new block" with scenarios {
  with_profile("Mode = RAID", () => {
    write_file("out", "old")
    check_all_or_nothing(command)
  })
}

test "two runs with one output act as if one came after the other" with scenarios {
  with_profile("Mode = RAID", () => {
    write_file("other", "Raw = 2")
    check_concurrent(command, "menus block other -o out")
  })
}

test "a number with too many values to try isn't called impossible" with scenarios {
  with_profile("Door = on", () => {
    write_file(
      "menus",
      """
        size 6
        number Wide at 0 width 32 step 6
        toggle Odd at 0 bit 0 when never
        toggle Door at 4 when Odd == on
        """,
    )
    expect_refusal(
      command,
      3,
      "gave up: a number that shares its bits has too many values to try them all",
    )
  })
}

test "an answer that's hidden for good is named, though another involves a long number"
    with scenarios {
  with_profile("Map = on\nDebug = on", () => {
    write_file(
      "menus",
      """
        size 6
        number Base at 0 width 32 step 16
        toggle High at 3 bit 7
        toggle Map at 4 when High == on
        toggle Debug at 5 when never
        """,
    )
    expect_refusal(
      command,
      1,
      "Debug = on can't be entered, as no edits reveal it (shown when: never)",
    )
  })
}

test "the command writes a block just when the model has a plan, and keeps the rules" (seed: u64)
    with scenarios {
  world = each(Family.all).draw(seed)
  with_profile(world.profile_text(), () => {
    write_file("menus", world.menu_text())
    write_file("block", world.bytes_of(world.start))
    write_file("out", "old")
    outcome = run_command(command)
    saved = read_file_bytes("out") else panic("the output is gone")
    if world.least_cost(world.editable()) is some((extra, total)) {
      expect outcome.exit_code == 0 and saved.size == world.size
      expect outcome.stdout.contains("edits     {total - extra} requested and {extra} extra,")
      var end = i128(0), may_change = i128(0)
      for offset, byte in saved { end |= i128(byte) << (8 * offset) }
      for setting in world.settings { may_change |= setting.mask() }
      for setting in world.settings {
        if world.is_locked(setting) { may_change &= ~setting.mask() }
      }

      expect world.is_done(end) and (end ^ world.start) & ~may_change == 0
    } else {
      expect outcome.exit_code == 1 and outcome.stdout == "" and saved == "old".bytes
    }
  })
}

// The bytes that mean most to the parsers.
table Damage | text: Str {
  removed    | ""
  digit      | "9"
  zero       | "0"
  blank      | " "
  newline    | "\n"
  quote      | "\""
  comment    | "#"
  bracket    | "("
}

test "damaged menus are applied or refused, and never crash it" (position: u16, damage: Damage)
    with scenarios {
  at = Int(position) % menu_text.size
  with_profile("Mode = RAID\nRaw = 2\nBehind = on", () => {
    write_file("menus", "{menu_text[..at]}{damage.text}{menu_text[at + 1..]}")
    exit_code = run_command(command).exit_code
    expect exit_code <= 2 and (exit_code == 0) == (read_file_bytes("out") is not none)
  })
}
