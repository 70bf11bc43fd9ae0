# setup-bytes
Applies named setup choices to a firmware settings block. It works out which other settings have to change to reveal the ones that you asked for, puts the edits in order, writes the new block and lists what it did. If your answers can't all hold together, it says why and writes nothing.

    setup-bytes MENUS BLOCK PROFILE -o OUT [--max-extra N] [--max-states N]

To build it and try the example:

    stet build
    head -c 16 /dev/zero > tmp/old.bin
    tmp/main example/laptop.menus tmp/old.bin example/workstation.profile -o tmp/new.bin

That prints:

    extra     Expert Mode: off -> on (needed for SataMode)
    extra     SataMode: AHCI -> RAID (needed for RaidLevel)
    requested RaidLevel: stripe -> mirror
    extra     PowerLimit: 0 -> 28000 (needed for Turbo)
    requested Turbo: off -> on
    requested Expert Mode: on -> off
    shared    LinkSpeed: auto -> gen1
    byte      0x0002: 00 -> 01
    byte      0x0003: 00 -> 01
    byte      0x0004: 00 -> 60
    byte      0x0005: 00 -> 6d
    byte      0x0006: 00 -> 01
    warning   RaidLevel has its answer but is hidden (shown when: "Expert Mode" == on)
    warning   Turbo has its answer but is hidden (shown when: "Expert Mode" == on and "Anti-Theft" == off)
    edits     3 requested and 3 extra, with 5 bytes changed

The `requested` and `extra` rows are the edits, in order. An answer that an extra edit has already stored is entered again, as in `requested Boost: on -> on`. A `shared` row is an answer that changed because another question has its bits, and a `kept` row is a request that already held. A stored value that is none of a question's options is shown as `raw(8)`. To see the listing without keeping the block, use `-o /dev/null`.

| Exit code | Meaning |
|-|-|
| 0 | The block was written. |
| 1 | The profile is impossible. |
| 2 | An argument or an input is wrong, or OUT is one of the inputs or standard output. |
| 3 | The search reached a limit, so the profile may or may not be possible. |
| 4 | The block or the listing couldn't be written. |

## The files
**A profile** has a line `QUESTION = ANSWER` for each request, in any order. An answer is an option's name, or a number for a `number` question.

**A menu file** starts with the block's size, and has one declaration on each line. See [example/laptop.menus](example/laptop.menus).

    size BYTES
    toggle NAME PLACE                                [locked] [when CONDITION]
    choice NAME PLACE options NAME=VALUE ...         [locked] [when CONDITION]
    number NAME PLACE [range LOW..HIGH] [step STEP]  [locked] [when CONDITION]
    menu NAME                                        [locked] [when CONDITION]
    end

- A PLACE is `at OFFSET [bit 0-7] [width 1-64]`. The width is in bits, and is 8 by default, or 1 if a bit is given. Values are unsigned and little-endian, and places may overlap in any way.
- A toggle's options are `off=0` and `on=1`.
- A CONDITION compares a question with an option or a number, by `==`, `!=`, `<`, `<=`, `>` or `>=`. Combine them with `not`, `and`, `or` and parentheses. `never` is always false.
- A question is available while its own condition and those of the menus around it hold. Menus nest, and a menu's `locked` covers everything in it.

In both files, `#` starts a comment, and numbers are decimal or start with `0x`. A name with anything but ASCII letters, digits, `_`, `-` and `+` goes in double quotes.

## The search
It may edit the requested questions and their prerequisites: the questions on bits that their conditions read, and so on. Whenever an extra edit changes a bit of a requested answer, a later `requested` edit has to enter that bit, and a profile is impossible if none can. Among the plans that keep this rule, it looks for the one with the fewest extra edits, and allows at most `--max-extra` of them (100). If that takes over a tenth of `--max-states` (200,000), it settles for any plan in which every extra edit is needed, and warns that another may have fewer.

With 5,000 questions, a profile of 200 answers takes about 10 ms, and one of 3,000 about a second. Refusing one that large can take ten seconds. Numbers that are also cut into flags cost more: forty 32-bit ones, with every flag and a setting behind it in the profile, take 3 seconds.

## What's proved
The proofs start from the menus and the profile as they were parsed. Their terms are defined in src/rules.stet, src/wording.stet and the end of src/field.stet, down to the block's bits, without calling the code that they judge.

**Reading and writing answers**
- An answer is read as the little-endian number in its question's bits. Writing one stores exactly that value, and changes no other bit.
- A question counts as available just when all of its conditions are true of the block. A value counts as allowed just when it's one of the options, or is in the range and on a step.
- A profile that's accepted asks only for allowed values, and answers no question twice.

**Any block that's written**
- It's what the listed edits make of BLOCK, in their order. Each is made while its question is available and allows the value, and none changes a locked bit, even for a moment.
- It holds every requested answer, and has BLOCK's size and its undescribed bits.
- No extra edit has the last word on a requested bit. If it changes one, a later `requested` edit is made at a question whose place includes that bit.
- No single extra edit could be left out. The question that it's "needed for" would then be hidden at its turn.

These four are checked on every run, before anything is written. The proofs show that no bad plan gets past the checks, and that src/editor.stet refuses no good one. They don't show that the search's plan passes. If one didn't, the program would panic, with exit code 101 and OUT as it was.

**The listing**
- It's printed only after the block is saved, and begins with a line for each edit, with the right name, old value and new value. An edit is `requested` just when it enters an answer from the profile.
- Any answer that ends up other than those edits suggest has a `shared` line with its final value.
- It has a row for each byte that changed, and for no other. Printing those rows is only tested.

**Files and exit codes**
- No file is saved but OUT, at most once, and only after a check that it's none of the inputs. Exit codes 1, 2 and 3 leave it alone.
- Once the arguments are accepted, 0 means that the block was saved and the listing printed, 2 that planning never began, 3 that the planner gave up, and 1 that it refused for another reason.
- The planner only says that no edits lead to some answers after a search that reported no limit, and had no values marked as left out. It only takes a plan for the shortest if the search for a shortest plan found it, again with none marked. That the search is right, reports each limit that it reaches and marks what it leaves out is only tested.

## What's only tested
Most of these are compared with a brute-force model on thousands of random menus. Those have every kind of question, nested and locked menus, `never`, and overlapping fields of up to 64 bits.

- That the files are parsed as this page says, including which locks and conditions a menu passes on.
- That a plan is found if there is one, that it passes the checks above, that it's the shortest, and that no possible profile is called impossible.
- That an edit which changes nothing is made only where a requested bit has to be entered.
- That a plan which is lost to the cut-off on a number's values leads to exit code 3, or to the warning that another plan may have fewer edits. The model tries every value of numbers of up to 14 bits, at the real cut-off and at much lower ones. For larger ranges it tries a few values, so there it can miss a plan too.
- Which rows are `kept`, the warnings, the last line of the listing, and the wording of refusals.
- That the answers which a refusal names can't hold together.
- That OUT is refused if it's standard output.
- That a crash or a failing disk leaves OUT as the old file or the whole new block. That isn't so of a path in /dev or /sys, which is written in place.

## The code
| Part | Files in src/ |
|-|-|
| The command and its listing | main, listing |
| Reading the inputs | lines, menu_file, conditions, profile |
| The menus' rules, and making the edits | field, menus, editor |
| Reducing the menus to a small puzzle | sharing, prerequisites, cells, bands, candidates, layout, compile, puzzle |
| Solving it | planner, search, focus, relevance, estimate, trim |
| What the claims mean | rules, wording |
| The tests' model, and its random menus | model.tests, worlds.tests |
