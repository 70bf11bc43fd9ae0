# setup-bytes
Applies named setup choices to a firmware settings block. It works out which other settings have to change to reveal the ones that you asked for, puts the edits in order, writes the new block and lists what it did. If your answers can't all hold together, it says why and writes nothing.

    setup-bytes MENUS BLOCK PROFILE -o OUT [--max-extra N] [--max-states N]

To build it and try the example:

    stet build
    head -c 16 /dev/zero > tmp/old.bin
    tmp/main example/laptop.menus tmp/old.bin example/workstation.profile -o tmp/new.bin

That prints:

    extra     Expert Mode: off -> on (needed for SataMode)
    extra     SataMode: AHCI -> RAID (needed for RaidLevel)
    requested RaidLevel: stripe -> mirror
    extra     PowerLimit: 0 -> 28000 (needed for Turbo)
    requested Turbo: off -> on
    requested Expert Mode: on -> off
    shared    LinkSpeed: auto -> gen1
    byte      0x0002: 00 -> 01
    byte      0x0003: 00 -> 01
    byte      0x0004: 00 -> 60
    byte      0x0005: 00 -> 6d
    byte      0x0006: 00 -> 01
    warning   RaidLevel has its answer but is hidden (shown when: "Expert Mode" == on)
    warning   Turbo has its answer but is hidden (shown when: "Expert Mode" == on and "Anti-Theft" == off)
    edits     3 requested and 3 extra, with 5 bytes changed

The `requested` and `extra` rows are the edits, in order. A `shared` row is an answer that changed because another question has its bits, and a `kept` row is a request that already held. To see the listing without keeping the block, use `-o /dev/null`.

| Exit code | Meaning |
|-|-|
| 0 | The block was written. |
| 1 | The profile is impossible. |
| 2 | An argument or an input is wrong, or OUT is one of the inputs. |
| 3 | The search reached a limit, so the profile may or may not be possible. |
| 4 | The block or the listing couldn't be written. |

## The files
**A profile** has a line `QUESTION = ANSWER` for each request, in any order. An answer is an option's name, or a number for a `number` question.

**A menu file** starts with the block's size, and has one declaration on each line. See [example/laptop.menus](example/laptop.menus).

    size BYTES
    toggle NAME PLACE                                [locked] [when CONDITION]
    choice NAME PLACE options NAME=VALUE ...         [locked] [when CONDITION]
    number NAME PLACE [range LOW..HIGH] [step STEP]  [locked] [when CONDITION]
    menu NAME                                        [locked] [when CONDITION]
    end

- A PLACE is `at OFFSET [bit 0-7] [width 1-64]`. The width is in bits, and is 8 by default, or 1 if a bit is given. Values are unsigned and little-endian, and places may overlap in any way.
- A toggle's options are `off=0` and `on=1`.
- A CONDITION compares a question with an option or a number, by `==`, `!=`, `<`, `<=`, `>` or `>=`. Combine them with `not`, `and`, `or` and parentheses. `never` is always false.
- A question is available while its own condition and those of the menus around it hold. Menus nest, and a menu's `locked` covers everything in it.

In both files, `#` starts a comment, and numbers are decimal or start with `0x`. A name with anything but ASCII letters, digits, `_`, `-` and `+` goes in double quotes.

## The search
It may edit the requested questions and their prerequisites: the questions on bits that their conditions read, and so on. It looks for the plan with the fewest extra edits, and allows at most `--max-extra` of them (100). If that takes over a tenth of `--max-states` (200,000), it settles for any plan in which every extra edit is needed, and warns that another may have fewer.

With 5,000 questions, a profile of 200 answers takes about 10 ms, and one of 3,000 about a second. Refusing one that large can take ten seconds.

## What's proved
- Writing an answer stores exactly that value in the question's bits, and changes no other bit.
- The program writes only a block that has the input's size, holds every requested answer, and has every locked bit and every undescribed bit as it was.
- Each edit that goes into that block is made while its question is available and allows the value.

The last two are checked on every run: src/editor.stet replays the search's plan, and the proof shows that no block gets past it otherwise. They're about the menus and the profile as they were parsed.

## What's only tested
- Parsing the files, evaluating a condition, and deciding whether a value is allowed.
- That a plan is found if there is one, that it's the shortest, and that no possible profile is called impossible. These are compared with a brute-force model on thousands of small random menus.
- That the listing has every answer that changed. That each extra edit is needed is also checked on every run.
- That a crash or a failing disk leaves OUT as the old file or the whole new block.

## The code
| Part | Files in src/ |
|-|-|
| The command and its listing | main, listing |
| Reading the inputs | lines, menu_file, conditions, profile |
| The menus' rules, and making the edits | field, menus, editor |
| Reducing the menus to a small puzzle | sharing, prerequisites, cells, bands, candidates, layout, compile, puzzle |
| Solving it | planner, search, focus, relevance, estimate, trim |
