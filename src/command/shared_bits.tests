// How the command enters answers whose bits belong to other questions too.
import server/scenarios
import ../main { command, expect_applied, expect_refusal, with_inputs }

const raid_menus = """
  size 3
  choice SataMode at 0 options AHCI=0 RAID=1
  choice LinkSpeed at 1 options auto=0 gen1=1 gen2=2 when SataMode == AHCI
  choice RaidLevel at 1 options stripe=0 mirror=1 when SataMode == RAID
  toggle Rebuild at 2 when RaidLevel == mirror
  """

const mirror_and_rebuild = "RaidLevel = mirror\nRebuild = on"

test "an answer is entered at its own question, and not at one that shares its byte"
    with scenarios {
  listed = """
    extra     SataMode: AHCI -> RAID (needed for RaidLevel)
    requested RaidLevel: stripe -> mirror
    requested Rebuild: off -> on
    shared    LinkSpeed: auto -> gen1
    byte      0x0000: 00 -> 01
    byte      0x0001: 00 -> 01
    byte      0x0002: 00 -> 01
    edits     2 requested and 1 extra, with 3 bytes changed
    """
  with_inputs(raid_menus, [0, 0, 0], mirror_and_rebuild, () => expect_applied([1, 1, 1], listed))
}

test "an answer that only an extra edit could store is impossible" with scenarios {
  with_inputs(raid_menus.replace("RAID=1", "RAID=1 locked"), [0, 0, 0], mirror_and_rebuild, () => {
    expect_refusal(
      command,
      1,
      "RaidLevel = mirror can't be entered, as no edits reveal it (shown when: SataMode == RAID)",
    )
  })
}

test "an answer whose own question is past --max-extra isn't called impossible" with scenarios {
  menus = raid_menus
    .replace("size 3", "size 4\ntoggle Expert at 3")
    .replace("RAID=1", "RAID=1 when Expert == on")
  with_inputs(menus, [0, 0, 0, 0], mirror_and_rebuild, () => {
    expect_refusal("{command} --max-extra 1", 3, "gave up: no plan was found within --max-extra 1")
  })
}

test "an answer that the block had is entered again if an extra edit disturbs it" with scenarios {
  menus = raid_menus.replace(
    "Rebuild at 2 when RaidLevel == mirror",
    "Retrain at 2 when LinkSpeed == gen2 and SataMode == AHCI",
  )
  listed = """
    extra     LinkSpeed: gen1 -> gen2 (needed for Retrain)
    requested Retrain: off -> on
    extra     SataMode: AHCI -> RAID (needed for RaidLevel)
    requested RaidLevel: raw(2) -> mirror
    shared    LinkSpeed: gen2 -> gen1
    byte      0x0000: 00 -> 01
    byte      0x0002: 00 -> 01
    warning   Retrain has its answer but is hidden (shown when: LinkSpeed == gen2 and SataMode == AHCI)
    edits     2 requested and 2 extra, with 2 bytes changed
    """
  with_inputs(menus, [0, 1, 0], "RaidLevel = mirror\nRetrain = on", () => {
    expect_applied([1, 1, 1], listed)
  })
}

test "an answer that an extra edit has stored is entered all the same" with scenarios {
  menus = "size 1\nnumber Mode at 0 range 0..3\ntoggle Boost at 0 bit 0 when Mode == 3"
  listed = """
    extra     Mode: 0 -> 3 (needed for Boost)
    requested Boost: on -> on
    byte      0x0000: 00 -> 03
    edits     1 requested and 1 extra, with 1 byte changed
    """
  with_inputs(menus, [0], "Boost = on", () => expect_applied([3], listed))
}

test "two answers on the same bits are met by entering either" with scenarios {
  listed = """
    requested LinkSpeed: auto -> gen1
    shared    RaidLevel: stripe -> mirror
    byte      0x0001: 00 -> 01
    warning   RaidLevel has its answer but is hidden (shown when: SataMode == RAID)
    edits     1 requested and 0 extra, with 1 byte changed
    """
  with_inputs(raid_menus, [0, 0, 0], "RaidLevel = mirror\nLinkSpeed = gen1", () => {
    expect_applied([0, 1, 0], listed)
  })
}

test "a hidden answer that no edit disturbs is kept" with scenarios {
  listed = """
    requested Rebuild: off -> on
    kept      RaidLevel: mirror
    byte      0x0002: 00 -> 01
    warning   RaidLevel has its answer but is hidden (shown when: SataMode == RAID)
    edits     1 requested and 0 extra, with 1 byte changed
    """
  with_inputs(raid_menus, [0, 1, 0], mirror_and_rebuild, () => expect_applied([0, 1, 1], listed))
}

const fused_menus = """
  size 2
  number Raw at 0
  toggle Fuse at 0 bit 0 locked
  toggle Boost at 1 when Raw >= 10
  """

test "an extra edit takes the nearest value that keeps a locked bit" with scenarios {
  listed = """
    extra     Raw: 1 -> 11 (needed for Boost)
    requested Boost: off -> on
    byte      0x0000: 01 -> 0b
    byte      0x0001: 00 -> 01
    edits     1 requested and 1 extra, with 2 bytes changed
    """
  with_inputs(fused_menus, [1, 0], "Boost = on\n", () => expect_applied([11, 1], listed))
}

test "an answer that would clear a locked bit is impossible" with scenarios {
  with_inputs(fused_menus, [1, 0], "Raw = 10\n", () => {
    expect_refusal(command, 1, "Raw = 10 would change Fuse, which is locked")
  })
}

test "answers that disagree on one byte of a word are impossible" with scenarios {
  menus = "size 2\nnumber Word at 0 width 16\nnumber High at 1\n"
  with_inputs(menus, [0, 0], "Word = 0x1234\nHigh = 0x13\n", () => {
    expect_refusal(command, 1, "Word = 4660 and High = 19 give the same bits different values")
  })
}
