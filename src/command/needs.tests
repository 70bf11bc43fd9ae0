// How the command puts answers in effect, and warns of the settings whose effect changes.
import server/scenarios
import ../main { command, expect_applied, expect_refusal, with_inputs }

pub const storage_menus = """
  size 4
  toggle Expert at 0
  menu Storage when Expert == on
    choice SataMode at 1 options AHCI=0 RAID=1
    choice LinkSpeed at 2 options auto=0 gen1=1 gen2=2 needs SataMode == AHCI
    choice RaidLevel at 2 options stripe=0 mirror=1 needs SataMode == RAID
    toggle Rebuild at 3 needs RaidLevel == mirror
  end
  """

test "an answer that the block had is made to take effect" with scenarios {
  listed = """
    extra     Expert: off -> on (needed for SataMode)
    extra     SataMode: AHCI -> RAID (needed for RaidLevel)
    kept      RaidLevel: stripe
    byte      0x0000: 00 -> 01
    byte      0x0001: 00 -> 01
    warning   LinkSpeed is no longer in effect
    edits     0 requested and 2 extra, with 2 bytes changed
    """
  with_inputs(
    storage_menus,
    [0; 4],
    "RaidLevel = stripe",
    () => expect_applied([1, 1, 0, 0], listed),
  )
}

test "what a needed question needs is met too" with scenarios {
  listed = """
    extra     SataMode: AHCI -> RAID (needed for Rebuild)
    kept      Rebuild: on
    byte      0x0001: 00 -> 01
    warning   LinkSpeed is no longer in effect
    warning   RaidLevel is now in effect, as mirror
    edits     0 requested and 1 extra, with 1 byte changed
    """
  with_inputs(storage_menus, [1, 0, 1, 1], "Rebuild = on", () => expect_applied([1; 4], listed))
}

test "`!=` needs its question to be in effect, and `not` with `==` doesn't" with scenarios {
  menus = """
    size 4
    toggle Radio at 0
    toggle Wake at 1 needs Radio == on
    toggle Quiet at 2 needs Wake != on
    toggle Idle at 3 needs not Wake == on
    """
  listed = """
    extra     Radio: off -> on (needed for Quiet)
    kept      Quiet: on
    kept      Idle: on
    byte      0x0000: 00 -> 01
    edits     0 requested and 1 extra, with 1 byte changed
    """
  with_inputs(menus, [0, 0, 1, 1], "Idle = on\nQuiet = on\n", () => {
    expect_applied([1, 0, 1, 1], listed)
  })
}

test "a locked answer is left in effect, though the plan has to take away what it needs"
    with scenarios {
  menus = """
    size 3
    toggle Tpm at 0
    menu Keys needs Tpm == on
      toggle Attest at 1 locked
    end
    toggle Clear at 2 when Tpm == off
    """
  listed = """
    extra     Tpm: on -> off (needed for Clear)
    requested Clear: off -> on
    extra     Tpm: off -> on (needed for Attest)
    kept      Attest: on
    byte      0x0002: 00 -> 01
    warning   Clear has its answer but is hidden (shown when: Tpm == off)
    edits     1 requested and 2 extra, with 1 byte changed
    """
  with_inputs(menus, [1, 1, 0], "Attest = on\nClear = on", () => expect_applied([1, 1, 1], listed))
}

test "of forty toggles that each need either of the two before, every other one is turned on"
    with scenarios {
  set_time_limit(120s)
  toggles = List.filled_by(38, at => {
    "toggle Q{at + 2} at {at + 2} needs Q{at + 1} == on or Q{at} == on\n"
  })

  menus = "size 40\ntoggle Q0 at 0\ntoggle Q1 at 1\n{toggles.join("")}"
  var listed = ""
  for at in 1..39 by 2 {
    listed.add("extra     Q{at}: off -> on (needed for Q{at + 2})\n")
  }

  listed.add("requested Q39: off -> on\n")
  for at in 1..40 by 2 { listed.add("byte      0x{at.hex(4)}: 00 -> 01\n") }
  listed.add("edits     1 requested and 19 extra, with 20 bytes changed")
  with_inputs(menus, [0; 40], "Q39 = on", () => {
    expect_applied(List.filled_by(40, at => u8(at % 2)), listed)
  })
}

test "answers that can't take effect are refused, and not said to be hidden" with scenarios {
  (answers, message) = each(
    (
      "RaidLevel = mirror\nLinkSpeed = gen1",
      "no order of edits leaves all of these in place and in effect: RaidLevel = mirror, LinkSpeed = gen1",
    ),
    (
      "Rebuild = on\nExpert = off\nSataMode = AHCI",
      "no order of edits leaves all of these in place and in effect: Rebuild = on, SataMode = AHCI",
    ),
  )
  with_inputs(storage_menus, [0; 4], answers, () => expect_refusal(command, 1, message))
}

test "one answer's refusal says whether it can't be entered, or can't take effect" with scenarios {
  (answers, message) = each(
    (
      "Rebuild = on",
      "no order of edits leaves Rebuild = on in place and in effect (needs: RaidLevel == mirror)",
    ),
    (
      "RaidLevel = stripe",
      "RaidLevel = stripe can't be entered, as no edits reveal it (shown when: SataMode == RAID)",
    ),
  )
  menus = storage_menus.replace("RAID=1", "RAID=1 locked")
  with_inputs(menus, [1, 0, 1, 0], answers, () => expect_refusal(command, 1, message))
}

test "an answer whose needs are past --max-extra isn't called impossible" with scenarios {
  with_inputs(storage_menus, [0; 4], "RaidLevel = stripe", () => {
    expect_refusal("{command} --max-extra 1", 3, "gave up: no plan was found within --max-extra 1")
  })
}

test "a loop of needs is a mistake in the menus, whatever the profile asks for" with scenarios {
  menus = """
    size 3
    toggle Wake at 2
    menu Network needs Stack == on
      toggle Stack at 0
      toggle Pxe at 1
    end
    """
  with_inputs(menus, [1, 1, 0], "Wake = on", () => {
    expect_refusal(command, 2, "menus:3: Stack needs itself, directly or through others")
  })
}

test "a locked setting that goes out of effect, or comes into it, gets a warning" with scenarios {
  menus = """
    size 4
    toggle Tpm at 0
    toggle Attest at 1 locked needs Tpm == on
    toggle Clear at 2 when Tpm == off
    toggle Legacy at 3 locked needs Tpm == off
    """
  listed = """
    extra     Tpm: on -> off (needed for Clear)
    requested Clear: off -> on
    byte      0x0000: 01 -> 00
    byte      0x0002: 00 -> 01
    warning   Attest is no longer in effect
    warning   Legacy is now in effect, as on
    edits     1 requested and 1 extra, with 2 bytes changed
    """
  with_inputs(menus, [1, 1, 0, 1], "Clear = on", () => expect_applied([0, 1, 1, 1], listed))
}

test "a setting that comes into effect on shared bits gets a warning, and one on its own doesn't"
    with scenarios {
  menus = """
    size 3
    choice SataMode at 0 options AHCI=0 RAID=1
    choice RaidLevel at 1 options stripe=0 mirror=1 needs SataMode == RAID
    choice LinkSpeed at 1 options auto=0 gen1=1 gen2=2 needs SataMode == AHCI
    toggle Spare at 2 needs SataMode == RAID
    """
  listed = """
    requested SataMode: AHCI -> RAID
    byte      0x0000: 00 -> 01
    warning   RaidLevel now shows raw(2), which it doesn't allow
    warning   RaidLevel is now in effect, as raw(2)
    warning   LinkSpeed is no longer in effect
    edits     1 requested and 0 extra, with 1 byte changed
    """
  with_inputs(menus, [0, 2, 0], "SataMode = RAID", () => expect_applied([1, 2, 0], listed))
}
