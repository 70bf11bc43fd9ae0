// What the command restores with `--put-back`, and what it leaves.
import server/scenarios
import ../main { expect_applied, with_inputs }
import ./needs { storage_menus }

test "what only revealed is put back, what's needed is left, and a restore is past --max-extra"
    with scenarios {
  listed = """
    extra     Expert: off -> on (needed for SataMode)
    extra     SataMode: AHCI -> RAID (needed for RaidLevel)
    restored  Expert: on -> off
    kept      RaidLevel: stripe
    left      SataMode: AHCI -> RAID
    byte      0x0001: 00 -> 01
    warning   RaidLevel has its answer but is hidden (shown when: Expert == on)
    warning   LinkSpeed is no longer in effect
    edits     0 requested, 2 extra and 1 restored, with 1 byte changed
    """
  with_inputs(storage_menus, [0; 4], "RaidLevel = stripe", () => {
    expect_applied([0, 1, 0, 0], listed, " --put-back --max-extra 2")
  })
}

test "a setting is put back before its menu is closed" with scenarios {
  menus = """
    size 3
    toggle Expert at 0
    menu Power when Expert == on
      toggle ShowAll at 1
      toggle Turbo at 2 when ShowAll == on
    end
    """
  listed = """
    extra     Expert: off -> on (needed for ShowAll)
    extra     ShowAll: off -> on (needed for Turbo)
    requested Turbo: off -> on
    restored  ShowAll: on -> off
    requested Expert: on -> off
    byte      0x0002: 00 -> 01
    warning   Turbo has its answer but is hidden (shown when: Expert == on; ShowAll == on)
    edits     2 requested, 2 extra and 1 restored, with 1 byte changed
    """
  with_inputs(menus, [0; 3], "Turbo = on\nExpert = off", () => {
    expect_applied([0, 0, 1], listed, " --put-back")
  })
}

test "settings that can't be put back are listed in the menus' order" with scenarios {
  menus = """
    size 5
    toggle Fan at 4 when ShowAll == on
    choice Level at 0 options basic=0 full=1
    toggle Expert at 1 when Level == full
    toggle ShowAll at 2 when Expert == on
    toggle Turbo at 3 when Expert == on needs Fan == on
    """
  listed = """
    extra     Level: raw(7) -> full (needed for Expert)
    extra     Expert: off -> on (needed for ShowAll)
    extra     ShowAll: off -> on (needed for Fan)
    extra     Fan: off -> on (needed for Turbo)
    requested Turbo: off -> on
    restored  ShowAll: on -> off
    restored  Expert: on -> off
    left      Fan: off -> on
    left      Level: raw(7) -> full
    byte      0x0000: 07 -> 01
    byte      0x0003: 00 -> 01
    byte      0x0004: 00 -> 01
    warning   Turbo has its answer but is hidden (shown when: Expert == on)
    edits     1 requested, 4 extra and 2 restored, with 3 bytes changed
    """
  with_inputs(menus, [7, 0, 0, 0, 0], "Turbo = on", () => {
    expect_applied([1, 0, 0, 1, 1], listed, " --put-back")
  })
}

test "with nothing to put back, the last line still has three counts" with scenarios {
  listed = """
    kept      Expert: off
    edits     0 requested, 0 extra and 0 restored, with 0 bytes changed
    """
  with_inputs(
    storage_menus,
    [0; 4],
    "Expert = off",
    () => expect_applied([0; 4], listed, " --put-back"),
  )
}

// Once Key and Code are back, Turbo is in effect without Boost.
test "restores don't change the other edits, or what they were needed for" with scenarios {
  menus = """
    size 5
    toggle Key at 0
    toggle Code at 1 when Key == on
    toggle Door at 2 when Code == on
    toggle Boost at 3 when Door == on
    toggle Turbo at 4 needs Boost == on or (Key == off and Code == off)
    """
  listed = """
    extra     Key: off -> on (needed for Code)
    extra     Code: off -> on (needed for Door)
    requested Door: off -> on
    extra     Boost: off -> on (needed for Turbo)
    restored  Code: on -> off
    restored  Key: on -> off
    restored  Boost: on -> off
    kept      Turbo: on
    byte      0x0002: 00 -> 01
    warning   Door has its answer but is hidden (shown when: Code == on)
    edits     1 requested, 3 extra and 3 restored, with 1 byte changed
    """
  with_inputs(menus, [0, 0, 0, 0, 1], "Door = on\nTurbo = on", () => {
    expect_applied([0, 0, 1, 0, 1], listed, " --put-back")
  })
}
