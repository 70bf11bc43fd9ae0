# setup-bytes
A laptop's firmware keeps its setup answers in a block of bytes. Some of its questions only appear, or only take effect, when others have certain answers, and some share their bytes. `setup-bytes` changes such a block as someone would in the setup menus.

You give it a description of the menus, the block, and a profile of the answers that you want. It works out which other settings have to change, puts the edits in order, keeps any checksum right, writes the new block and lists what it did. If your answers can't all hold together, it says why and writes nothing.

## An example
A menu file says where each question stores its answer, and when it's shown. This one is [example/laptop.menus](example/laptop.menus):

    # The setup menus of a made-up laptop. Bytes 12 to 15 belong to no question.
    size 16

    toggle "Expert Mode" at 0x00 bit 0
    toggle "Anti-Theft"  at 0x00 bit 1 locked
    number "Boot Delay"  at 0x01 range 0..60 step 5

    menu Storage when "Expert Mode" == on
      choice SataMode at 0x02 options AHCI=0 RAID=1

      # These two share a byte, and are never shown together.
      choice LinkSpeed at 0x03 options auto=0 gen1=1 gen2=2 gen3=3 needs SataMode == AHCI
      choice RaidLevel at 0x03 options stripe=0 mirror=1           needs SataMode == RAID
    end

    menu Power when "Expert Mode" == on and "Anti-Theft" == off
      number PowerLimit at 0x04 width 16 range 0..45000 step 125
      toggle Turbo      at 0x06 needs PowerLimit >= 28000
    end

    menu Factory locked
      number Serial at 0x08 width 32
    end

A profile has the answers that you want. This one is [example/workstation.profile](example/workstation.profile):

    RaidLevel = mirror
    Turbo = on
    "Expert Mode" = off  # Close the expert menus again afterwards.

To build the program and apply that profile to a block of zeros, run these commands in the project's folder:

    stet build
    head -c 16 /dev/zero > tmp/old.bin
    tmp/main example/laptop.menus tmp/old.bin example/workstation.profile -o tmp/new.bin

That writes the new block to tmp/new.bin, and prints:

    extra     Expert Mode: off -> on (needed for SataMode)
    extra     SataMode: AHCI -> RAID (needed for RaidLevel)
    requested RaidLevel: stripe -> mirror
    extra     PowerLimit: 0 -> 28000 (needed for Turbo)
    requested Turbo: off -> on
    requested Expert Mode: on -> off
    shared    LinkSpeed: auto -> gen1
    byte      0x0002: 00 -> 01
    byte      0x0003: 00 -> 01
    byte      0x0004: 00 -> 60
    byte      0x0005: 00 -> 6d
    byte      0x0006: 00 -> 01
    warning   RaidLevel has its answer but is hidden (shown when: "Expert Mode" == on)
    warning   Turbo has its answer but is hidden (shown when: "Expert Mode" == on and "Anti-Theft" == off)
    warning   LinkSpeed is no longer in effect
    edits     3 requested and 3 extra, with 5 bytes changed

The profile asked for three answers. To enter them, the program also opened the expert menus, chose RAID and raised the power limit. LinkSpeed changed too, because it has the same byte as RaidLevel.

## Running it
    setup-bytes MENUS BLOCK PROFILE -o OUT [--put-back] [--max-extra N] [--max-states N]

The program, which `stet build` writes to tmp/main, reads the menu file MENUS, the starting block BLOCK and the profile PROFILE, and writes the new block to OUT. To see the listing without keeping the block, use `-o /dev/null`. The options are described under "Putting the rest back" and "The search and its limits".

| Exit code | Meaning |
|-|-|
| 0 | The block was written. |
| 1 | The profile is impossible: no edits, at any question, would work once any checksum is stored. |
| 2 | An argument or an input is wrong, or OUT is one of the inputs or standard output. |
| 3 | The search reached a limit, or the outcome hangs on the checksum, so the profile may or may not be possible. |
| 4 | The block or the listing couldn't be written. |

## The menu file and the profile
**A menu file** starts with the block's size, and has one declaration on each line. The parts in brackets can be left out.

    size BYTES
    toggle NAME PLACE                                [locked] [when CONDITION] [needs CONDITION]
    choice NAME PLACE options NAME=VALUE ...         [locked] [when CONDITION] [needs CONDITION]
    number NAME PLACE [range LOW..HIGH] [step STEP]  [locked] [when CONDITION] [needs CONDITION]
    checksum NAME at OFFSET [width 8|16] over FIRST..LAST
    menu NAME                                        [locked] [when CONDITION] [needs CONDITION]
    end

- A PLACE is `at OFFSET [bit 0-7] [width 1-64]`. The width is in bits, and is 8 by default, or 1 if a bit is given. Values are unsigned and little-endian, and places may overlap in any way.
- A toggle's options are `off=0` and `on=1`.
- A `locked` question's bits never change.
- A CONDITION compares a question with an option or a number, by `==`, `!=`, `<`, `<=`, `>` or `>=`. Combine them with `not`, `and`, `or` and parentheses. `never` is always false.
- `<` and `>` compare stored values, as do `<=` and `>=`, whatever the options are called. With `options 3200=0 2400=1 1600=2`, 1600 counts as more than 2400.
- A question is available while its own conditions and those of the menus around it hold, whether they're `when` or `needs`. Menus nest, and a menu's `locked` and `needs` cover everything in it.
- `when` only reveals a question, and `needs` is a real prerequisite. A question is *in effect* when all of its `needs` conditions are true, where a comparison is true only if the question that it names is in effect too. So if A isn't in effect, `A != on` is false and `not A == on` is true. A hidden question can be in effect. Every requested answer has to be in effect in the new block, even one that's `kept` or locked.
- A question that needs itself, directly or through others, is a mistake in the menus.
- There's at most one checksum, outside any menu, and its range is within the block. No condition can name it, and no profile can answer it.

**A profile** has a line `QUESTION = ANSWER` for each request, in any order, and answers a question at most once. An answer is a number for a `number` question, and otherwise an option's name.

In both files, numbers are decimal or start with `0x`. A name with anything but ASCII letters, digits, `_`, `-` and `+` goes in double quotes, as `"Slot#1"` and `"Slot #1"` do. Outside quotes, a `#` starts a comment at the start of a line, or after a space or a tab, and is a mistake anywhere else. **So `menu Slot #1 locked`, without the quotes, is a menu called Slot that isn't locked.**

## Reading the listing
| Row | Meaning |
|-|-|
| `requested` | This edit enters one of your answers. The edits come first, in the order that they're made. |
| `extra` | This edit was needed on the way. |
| `restored` | This edit puts an old answer back, with `--put-back`. |
| `shared` | This answer changed because another question or the checksum has its bits. |
| `kept` | This request already held. |
| `left` | This setting couldn't be put back, with `--put-back`. |
| `checksum`, `byte` | The checksum, or this byte of the block, changed. |
| `warning` | The block was written, but there's something that you should know. |
| `edits` | The last line counts the edits and the bytes that changed. |

An answer that an extra edit has already stored is entered again, as in `requested Boost: on -> on`. A stored value that is none of a question's options is shown as `raw(8)`.

A setting that you didn't request gets a warning if it's in effect in BLOCK and not in the new block. One that comes into effect gets a warning if it's locked, or shares bits with another question, as in `RaidLevel is now in effect, as mirror`. These are in the menus' order, after all other warnings but "another plan may have fewer". They don't change the plan or the exit code, so to keep a setting in effect, put it in the profile.

## Putting the rest back
Extra edits normally stay in the new block. A setting is *left over* if it isn't requested, an extra edit was made at it, and it ends with another answer than BLOCK's. `--put-back` restores each one that a single further edit can, while the plan keeps every rule and your answers stay in effect. With the example's menus and block, the profile `Turbo = on` then gives:

    extra     Expert Mode: off -> on (needed for PowerLimit)
    extra     PowerLimit: 0 -> 28000 (needed for Turbo)
    requested Turbo: off -> on
    restored  Expert Mode: on -> off
    left      PowerLimit: 0 -> 28000
    byte      0x0004: 00 -> 60
    byte      0x0005: 00 -> 6d
    byte      0x0006: 00 -> 01
    warning   Turbo has its answer but is hidden (shown when: "Expert Mode" == on and "Anti-Theft" == off)
    edits     1 requested, 2 extra and 1 restored, with 3 bytes changed

**Warning: `--put-back` undoes a real prerequisite that's only marked `when`.** Had Turbo's condition been a `when`, PowerLimit would have gone back to 0, and the firmware would ignore Turbo. Mark such conditions `needs` first, or put the prerequisite in the profile.

Of the settings that can be restored, it takes the one whose first extra edit is latest, restores it as late in the plan as works, and repeats. The other edits, their order and what they're "needed for" are as they would be without the option. A `restored` edit doesn't count toward `--max-extra`. A `left` row is a setting that's still left over, and doesn't change the exit code.

## The checksum
If the firmware adds up the block at boot, declare that in the menus:

    checksum Sum at 3 over 0..2

Its right value is the sum of the bytes in that range, including both ends and leaving out its own, modulo 256, or 65,536 with `width 16`. It's stored little-endian after the last edit or restore, even if there are none. It isn't an edit, and doesn't count toward `--max-extra`. If it changes, it's listed just before the `byte` rows, which include its bytes. If BLOCK's was wrong, the first warning says so, and the exit code is still 0:

    checksum  Sum: 9 -> 12
    byte      0x0003: 09 -> 0c
    warning   Sum was wrong in the starting block: 9, not 12

A question may share the checksum's bits, and gets a `shared` row if its answer changes that way. But **nothing is written if storing the checksum would change a locked setting, or take away a requested answer or its effect.** So if a locked `number` was standing in for the checksum, remove it. `--put-back` leaves a setting whose restore would cause such a clash.

**The search doesn't aim for a sum, so it can miss a plan that depends on one.** The exit code is 3, and the message names the checksum, whenever storing it spoils the plan that was found. The same goes if no edits work by themselves, but the answers in the way are on the checksum's bits, or need a question that is. It may help to add an answer that makes up the sum, or to mend BLOCK's checksum first with an empty profile.

## The search and its limits
The search may edit the requested questions and their prerequisites: the questions on bits that their conditions read, and so on, including what a locked question needs. Whenever an extra edit changes a bit of a requested answer, a later `requested` edit has to enter that bit, and a profile is impossible if none can.

Among the plans that keep this rule, it looks for the one with the fewest extra edits, and allows at most `--max-extra` of them (100). If that takes over a tenth of `--max-states` (200,000), it settles for any plan in which every extra edit is needed, and warns that another may have fewer. If it gives up, it names the limit that stopped it. If that's `--max-states`, it names `--max-extra` too, unless that's surely high enough. It can also give up on a number that shares its bits and has too many values to try. NOTES.md says where that cut-off is.

## How long it takes
With 5,000 questions, a profile of 200 answers takes about 10 ms, and one of 3,000 about a second. Refusing one that large can take ten seconds. Numbers that are also cut into flags cost more: forty 32-bit ones, with every flag and a setting behind it in the profile, take 3 seconds.

With 3,000 questions, half of their conditions `needs`, and 600 answers, a run with `--put-back` usually takes about 20 ms, and about a second if it makes thousands of extra edits. One chain of 3,000 questions that each need either of the two before, with all of them off, takes about 2 seconds. Menus that are hard for the search take longer, and giving up on one that large can take a minute.

A checksum usually adds no noticeable time. But if a locked bit of it holds back 1,200 restores while as many others go through, `--put-back` takes 40 seconds for 4 KB, and two minutes for 64 KB.

## What's proved
The compiler proves the statements in this section for every input. The proofs start from the menus and the profile as the program read them. That it reads them correctly is only tested. The rules are stated in src/rules.stet, src/wording.stet and the end of src/field.stet, separately from the code that has to keep them.

**Reading and writing answers**
- An answer is read as the little-endian number in its question's bits. Writing one stores exactly that value, and changes no other bit.
- A question counts as available just when all of its conditions are true of the block. A value counts as allowed just when it's one of the options, or is in the range and on a step.
- The requested answers count as in effect just when they are, as defined under "The menu file and the profile".
- A profile that's accepted asks only for allowed values, and answers no question twice.

**Any block that's written**
- It's what you'd get by making the listed edits to BLOCK in order, and then storing any checksum. Each edit is made while its question is available and allows the value.
- Every requested answer is stored in it, and is in effect. Settings that you didn't request, even locked ones, may go into or out of effect.
- No locked bit changes, even for a moment. Nor does the block's size, or any bit that belongs to neither a question nor the checksum.
- If an `extra` or `restored` edit changes a bit of a requested answer, a later `requested` edit enters that bit.
- No single extra edit could be left out, going by the plan without its `restored` edits. The question that it's "needed for" would be hidden when its turn came, or would be the first requested one that isn't in effect.
- A `restored` edit enters BLOCK's answer at a question that you didn't request. The question ends with that answer, unless it shares bits with the checksum.

These six rules are checked on every run, before anything is written, and what's proved is that no plan that breaks one gets past the checks. That the program's plans pass them is only tested. If one didn't, the program would panic, with exit code 101 and OUT as it was.

**The checksum**
- If the menus declare one, it's right in any block that's written.
- The plan that was found is refused over it just when storing it would change a locked bit or a requested answer, or take a requested answer out of effect.

**The listing**
- It's printed only after the block is saved.
- It begins with a line for each edit, with the right name, old value and new value. An edit is `requested` just when it enters an answer from the profile.
- The edits are the search's, in its order. Only `--put-back` adds any, and those are marked `restored`.
- If a setting ends with an answer that its own edits don't explain, it has a `shared` line with that answer.
- With `--put-back`, there's a `left` line for each setting that's left over and for no other, in the menus' order, with the right answers.
- There's a `checksum` line with the old and new values, just when they differ.
- It finds each byte that changed, and no other. Printing the `byte` rows is only tested.
- It has a warning for each setting that's in effect in BLOCK, and not in the block that's written. That it warns of no other, and where the warning comes, is only tested.

**Files and exit codes**
- No file is saved but OUT, at most once, and only after a check that it's none of the inputs. Exit codes 1, 2 and 3 leave it alone.
- Once the arguments are accepted, exit code 0 means that the block was saved and the listing printed, and 2 that planning never began. 3 means that the program gave up, and 1 that it judged the profile impossible. A clash with the checksum always gives 3.
- The program says that no edits reveal some answers, or leave them in place or in effect, only after a search that reported no limit and no skipped values. That the search is right, and reports every limit and skipped value, is only tested.
- It takes a plan for the shortest only if the search for a shortest plan found it, and reported no skipped values. That it really is the shortest is only tested.

## What's only tested
The statements in this section are tested, and not proved. Most are compared with a brute-force model on thousands of random menus. Those have every kind of question, nested and locked menus, `needs`, `never`, checksums, and overlapping fields of up to 64 bits.

- The files are parsed as this page says, including where a comment starts and which locks and conditions a menu passes on. Just the menus with a loop of `needs` are refused for one.
- A plan is found if there is one, it passes the checks above, and it's the shortest. No possible profile is called impossible.
- A plan has at most `--max-extra` extra edits, and giving up names that limit if it's too low.
- A setting is left over only if no single edit could restore it, and restores are chosen and placed as this page says. The model tries every place for every setting.
- The search makes an edit that changes nothing only where a requested bit has to be entered.
- A plan that's lost to the cut-off on a number's values leads to exit code 3, or to the warning that another plan may have fewer edits. The model tries every value of numbers of up to 14 bits, at the real cut-off and at much lower ones. For larger ranges it tries a few values, so there it can miss a plan too.
- Exit code 1 means that no edits, at any question, would work once the checksum is stored.
- The `kept` rows, the other warnings, the last line of the listing and the wording of refusals are right. That includes the warnings that a setting came into effect, and that BLOCK's checksum was wrong.
- The answers that a refusal names can't hold together, or can't be in effect together if that's what it says.
- OUT is refused if it's standard output.
- A crash or a failing disk leaves OUT as the old file or the whole new block. That isn't so of a path in /dev or /sys, which is written in place.
- The first example on this page, and the one with `--put-back`, run as they're shown.

To check all of this, run `stet prove --thorough` and then `stet test --thorough --scripts`.

## The code
A module's tests are beside it. NOTES.md has the rules that must always hold, and the finer ones that this page leaves out.

| Part | Files in src/ |
|-|-|
| The command and its listing | main, listing |
| Reading the inputs | lines, menu_file, conditions, profile |
| The menus' rules, and making the edits | field, menus, effect, editor |
| The checksum, and storing it | checksum, seal |
| Reducing the menus to a small puzzle | sharing, prerequisites, cells, bands, candidates, demands, agenda, layout, actions, compile, puzzle |
| Solving it | planner, search, focus, relevance, estimate, trim |
| Saying why there's no plan | diagnosis, judge |
| Restoring what's left over | put_back |
| What the claims mean | rules, wording |
| The tests' model, and its random menus | model.tests, worlds.tests, inputs.tests |
| The tests of the whole command | main.tests, and command/ by subject |
