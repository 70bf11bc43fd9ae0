// How the command keeps the checksum right, and what it does when questions share its bits.
import server/scenarios { read_file_bytes, run_command, write_file }
import ../main { command, expect_applied, expect_refusal, with_inputs }

const summed_menus = """
  size 4
  toggle Expert at 0
  number Delay at 1 when Expert == on
  checksum Sum at 3 over 0..2
  """

test "the checksum is stored and listed, and doesn't count as an extra edit" with scenarios {
  listed = """
    extra     Expert: off -> on (needed for Delay)
    requested Delay: 5 -> 20
    checksum  Sum: 12 -> 28
    byte      0x0000: 00 -> 01
    byte      0x0001: 05 -> 14
    byte      0x0003: 0c -> 1c
    edits     1 requested and 1 extra, with 3 bytes changed
    """
  with_inputs(summed_menus, [0, 5, 7, 12], "Delay = 20", () => {
    expect_applied([1, 20, 7, 28], listed, " --max-extra 1")
  })
}

test "a checksum of 16 bits is little-endian, and may be inside its range" with scenarios {
  menus = """
    size 6
    number PowerLimit at 0 width 16
    checksum Sum at 2 width 16 over 0..5
    number Serial at 4 locked
    """
  listed = """
    requested PowerLimit: 0 -> 45000
    checksum  Sum: 113 -> 488
    byte      0x0000: 00 -> c8
    byte      0x0001: 00 -> af
    byte      0x0002: 71 -> e8
    byte      0x0003: 00 -> 01
    edits     1 requested and 0 extra, with 4 bytes changed
    """
  with_inputs(menus, [0, 0, 0x71, 0, 0x70, 1], "PowerLimit = 45000", () => {
    expect_applied([0xc8, 0xaf, 0xe8, 1, 0x70, 1], listed)
  })
}

test "a wrong checksum is mended even with no edits, and is the first warning" with scenarios {
  listed = """
    kept      Delay: 5
    checksum  Sum: 9 -> 12
    byte      0x0003: 09 -> 0c
    warning   Sum was wrong in the starting block: 9, not 12
    warning   Delay has its answer but is hidden (shown when: Expert == on)
    edits     0 requested and 0 extra, with 1 byte changed
    """
  with_inputs(summed_menus, [0, 5, 7, 9], "Delay = 5", () => expect_applied([0, 5, 7, 12], listed))
}

test "a wrong checksum that the edits happen to make right is only warned of" with scenarios {
  listed = """
    requested Expert: off -> on
    byte      0x0000: 00 -> 01
    warning   Sum was wrong in the starting block: 13, not 12
    edits     1 requested and 0 extra, with 1 byte changed
    """
  with_inputs(
    summed_menus,
    [0, 5, 7, 13],
    "Expert = on",
    () => expect_applied([1, 5, 7, 13], listed),
  )
}

test "a checksum that stays as it was isn't listed" with scenarios {
  menus = """
    size 4
    number checksum at 0
    number over at 1
    checksum Sum at 2 over 0..1
    toggle Beep at 3
    """
  listed = """
    requested checksum: 3 -> 4
    requested over: 4 -> 3
    requested Beep: off -> on
    byte      0x0000: 03 -> 04
    byte      0x0001: 04 -> 03
    byte      0x0003: 00 -> 01
    edits     3 requested and 0 extra, with 3 bytes changed
    """
  with_inputs(menus, [3, 4, 7, 0], "checksum = 4\nover = 3\nBeep = on", () => {
    expect_applied([4, 3, 7, 1], listed)
  })
}

test "a mistake about the checksum is reported at its line" with scenarios {
  misuse = "Sum is the checksum, so it can't be answered or used in a condition"
  (menus, answers, message) = each(
    ("{summed_menus}", "Sum = 28", "profile:2: {misuse}"),
    (
      summed_menus.replace("0..2", "0..4"),
      "",
      "menus:4: expected a last offset from 0 to 3, but found 4",
    ),
    ("{summed_menus}\ntoggle Beep at 2 when Sum == 12", "", "menus:5: {misuse}"),
  )
  with_inputs(
    menus,
    [0, 5, 7, 12],
    "Delay = 20\n{answers}",
    () => expect_refusal(command, 2, message),
  )
}

test "an answer that the checksum changes is listed" with scenarios {
  listed = """
    requested Expert: off -> on
    shared    Odd: off -> on
    checksum  Sum: 12 -> 13
    byte      0x0000: 00 -> 01
    byte      0x0003: 0c -> 0d
    edits     1 requested and 0 extra, with 2 bytes changed
    """
  with_inputs("{summed_menus}\ntoggle Odd at 3 bit 0", [0, 5, 7, 12], "Expert = on", () => {
    expect_applied([1, 5, 7, 13], listed)
  })
}

test "a flag on the checksum's bits follows a number that it adds up" with scenarios {
  menus = """
    size 3
    number Delay at 0
    toggle Odd at 2 bit 0
    checksum Sum at 2 over 0..1
    """
  listed = """
    requested Delay: 5 -> 6
    shared    Odd: off -> on
    checksum  Sum: 12 -> 13
    byte      0x0000: 05 -> 06
    byte      0x0002: 0c -> 0d
    edits     1 requested and 0 extra, with 2 bytes changed
    """
  with_inputs(menus, [5, 7, 12], "Delay = 6\n", () => expect_applied([6, 7, 13], listed))
}

test "the checksum can take a setting out of effect, but sharing bits with it gets no warning"
    with scenarios {
  menus = """
    size 3
    toggle Fan at 0
    number View at 2 needs Fan == on
    toggle Alarm at 0 bit 7 needs not View == 8
    checksum Sum at 2 over 0..1
    """
  listed = """
    requested Fan: off -> on
    shared    View: 7 -> 8
    checksum  Sum: 7 -> 8
    byte      0x0000: 00 -> 01
    byte      0x0002: 07 -> 08
    warning   Alarm is no longer in effect
    edits     1 requested and 0 extra, with 2 bytes changed
    """
  with_inputs(menus, [0, 7, 7], "Fan = on", () => expect_applied([1, 7, 8], listed))
}

// The plan that's found makes the sum 28.
test "a plan that the checksum would spoil isn't written" with scenarios {
  (sum, questions, answers, harm) = each(
    (13, "toggle Fuse at 3 bit 0 locked", "", "change Fuse, which is locked"),
    (13, "number Raw at 3", "Raw = 27", "change the answer that was requested for Raw"),
    (13, "number Raw at 3\nnumber Fan at 2 needs Raw < 28", "Fan = 7", "take Fan out of effect"),
    (12, "number Serial at 3 locked", "", "change Serial, which is locked"),
    (12, "number Raw at 3", "Raw = 12", "change the answer that was requested for Raw"),
    (12, "number Raw at 3\nnumber Fan at 2 needs Raw == 12", "Fan = 7", "take Fan out of effect"),
  )
  with_inputs("{summed_menus}\n{questions}", [0, 5, 7, u8(sum)], "Delay = 20\n{answers}", () => {
    expect_refusal(command, 3, "gave up: with the plan that was found, storing Sum would {harm}")
  })
}

test "a locked checksum that's wrong can't be mended, and one that's right can stay"
    with scenarios {
  with_inputs("{summed_menus}\nnumber Serial at 3 locked", [0, 5, 7, 9], "", () => {
    expect_refusal(
      command,
      3,
      "gave up: with the plan that was found, storing Sum would change Serial, which is locked",
    )
    write_file("block", [0, 5, 7, 12])
    expect_applied([0, 5, 7, 12], "edits     0 requested and 0 extra, with 0 bytes changed")
  })
}

test "a profile isn't called impossible if another edit could make up the sum" with scenarios {
  menus = """
    size 3
    number A at 0
    number Pad at 1
    number Old at 2 locked
    checksum Sum at 2 over 0..1
    """
  with_inputs(menus, [5, 0, 5], "A = 4", () => {
    expect_refusal(
      command,
      3,
      "gave up: with the plan that was found, storing Sum would change Old, which is locked",
    )
    write_file("profile", "A = 4\nPad = 1")
    expect run_command(command).exit_code == 0 and read_file_bytes("out") == [4, 1, 5]
  })
}

const viewed_menus = """
  size 4
  number A at 0
  number View at 2 when never
  toggle T at 1 needs View == 5
  checksum Sum at 2 over 0..0
  """

test "an answer that the checksum could put in place, or in effect, isn't called impossible"
    with scenarios {
  with_inputs(viewed_menus, [5, 1, 7, 0], each("T = on", "View = 5"), () => {
    expect_refusal(
      command,
      3,
      "gave up: no plan works without the checksum, but storing Sum might make one work",
    )
    write_file("profile", "")
    expect run_command(command).exit_code == 0 and read_file_bytes("out") == [5, 1, 5, 0]
  })
}

test "an answer that the checksum can't help is still impossible, beside one that it might"
    with scenarios {
  hidden = "Other = on can't be entered, as no edits reveal it (shown when:"
  (other, message) = each(
    ("at 3 when never", "{hidden} never)"),
    ("at 3 needs View == 5", "{hidden} View == 5)"),
    ("at 3 locked", "Other = on would change Other, which is locked"),
    (
      "at 1 needs never",
      "no order of edits leaves Other = on in place and in effect (needs: never)",
    ),
  )
  answers = "{each("", "T = on", "View = 5")}\nOther = on"
  with_inputs("{viewed_menus}\ntoggle Other {other}", [5, 1, 7, 0], answers, () => {
    expect_refusal(command, 1, message)
  })
}

test "the checksum is stored after the restores" with scenarios {
  menus = """
    size 5
    checksum Sum at 0 over 1..4
    toggle Expert at 1
    toggle Fan at 2 when Expert == on
    number Speed at 3 needs Fan == on
    """
  listed = """
    extra     Expert: off -> on (needed for Fan)
    extra     Fan: off -> on (needed for Speed)
    requested Speed: 0 -> 250
    restored  Expert: on -> off
    left      Fan: off -> on
    checksum  Sum: 10 -> 5
    byte      0x0000: 0a -> 05
    byte      0x0002: 00 -> 01
    byte      0x0003: 00 -> fa
    edits     1 requested, 2 extra and 1 restored, with 3 bytes changed
    """
  with_inputs(menus, [10, 0, 0, 0, 10], "Speed = 250", () => {
    expect_applied([5, 0, 1, 250, 10], listed, " --put-back")
  })
}

test "a restored setting that a later restore's checksum changes is listed as left" with scenarios {
  menus = """
    size 4
    toggle Expert at 0
    number Delay at 1 when Expert == on and Word == 1
    number Word at 2 width 16 when Expert == on
    checksum Sum at 3 over 0..1
    """
  listed = """
    extra     Expert: off -> on (needed for Word)
    extra     Word: 1280 -> 1 (needed for Delay)
    requested Delay: 5 -> 4
    restored  Word: 1 -> 1280
    restored  Expert: on -> off
    shared    Word: 1280 -> 1024
    left      Word: 1280 -> 1024
    checksum  Sum: 5 -> 4
    byte      0x0001: 05 -> 04
    byte      0x0003: 05 -> 04
    warning   Delay has its answer but is hidden (shown when: Expert == on and Word == 1)
    edits     1 requested, 2 extra and 2 restored, with 2 bytes changed
    """
  with_inputs(
    menus,
    [0, 5, 0, 5],
    "Delay = 4",
    () => expect_applied([0, 4, 0, 4], listed, " --put-back"),
  )
}
