# Reviews

## 2027-01-09, at 11c09b7
**No bug found.** Everything below was run through the built program.

### What was tried
- About 87,000 small random menus, against a new brute-force model that shares nothing with the tests'. They had shared bits, nested and locked menus, `needs` and checksums, and each was run plainly, with `--put-back`, and with a tiny `--max-states` too. Every block kept the rules and every plan called the shortest was. No restorable setting was left, no profile was wrongly called impossible (by NOTES.md's rules), and nothing panicked.
- About 2,000 runs on menus of 60 to 3,000 questions, looking at exit codes and times. Also a selector with 200 pages, a word of 64 flags, 60,000 options, 20,000 nested menus and conditions of 5,000 comparisons.
- Each mistake in a `checksum` line, a checksum at the edge of its range or over only itself, keywords as names, odd numbers, CR LF, and a 64-bit field across nine bytes.
- OUT as a link, a folder, a pipe, a device or another path to an input. Inputs from pipes, a short block, a closed standard output, and a run on its own output.

### For the owner to decide
These all follow README.md and NOTES.md, but could hurt a user. The worst come first. In the menus, `/` stands for a new line.

1. **Should an extra edit be allowed to take a locked setting out of effect?** With `size 3 / toggle Tpm at 0 / toggle Attest at 1 locked needs Tpm == on / toggle Clear at 2 when Tpm == off` and the block `01 01 00`, `Clear = on` turns Tpm off and exits with 0. Attest keeps its bits, but the firmware now ignores it, and the listing never mentions it. An unlocked setting gets no warning either. Putting `Attest = on` in the profile protects it.
2. **Should the fewest edits win over the fewest changed settings?** With `size 2 / toggle A at 0 bit 0 / toggle B at 0 bit 1 / toggle SecureBoot at 0 bit 7 / choice Preset at 0 options safe=0x80 open=3 / toggle T at 1 needs A == on and B == on` and the block `80 00`, `T = on` sets Preset to open, which turns SecureBoot off. Turning on A and B would have left it alone. There's a `shared` row for it, but `--put-back` neither restores it nor lists it as `left`, as no edit was made at SecureBoot itself.
3. **Should a hidden setting be warned of when it gets a value that it doesn't allow?** With `size 2 / toggle Expert at 0 / number Delay at 1 / number Volts at 1 range 0..10 when Expert == on` and the block `00 05`, `Delay = 200` lists `shared    Volts: 5 -> 200` with no warning. Volts is hidden, but it's in effect.
4. **Should a question be allowed on the checksum's bits?** This is NOTES.md's open question. Besides what it says there, exit code 1 then means less than "impossible":
   - With `size 3 / number A at 0 / number Pad at 1 / number Old at 2 locked / checksum Sum at 2 over 0..1` and the block `05 00 05`, `A = 4` is refused with "no other plan works either". Adding `Pad = 1` works, but only prerequisites are considered.
   - With `size 3 / number A at 0 / number View at 2 when never / toggle T at 1 needs View == 5 / checksum Sum at 2 over 0..0` and the block `05 01 07`, `T = on` is refused, though just storing the right checksum would put it in effect.
5. **Is a minute too long for a very large profile?** With 3,000 questions, of which about 6% are whole bytes or words over their neighbors, profiles of 1,100 to 1,840 answers often took 5 to 40 seconds. Five of 60 gave up at `--max-states`, the slowest after 66 seconds. Each quarter of that profile took about a second or less. README.md says that such numbers cost more, but its example takes 3 seconds.

Also, the last line writes one count with a comma and the others without: `3010 requested and 20 extra, with 3,030 bytes changed`.

## 2027-01-09, a second look, at 4a07e87
**No bug found.** This review looked where the one above didn't, and ran everything through the built program.

### What was tried
- About 32,000 random menus of 15 to 1,200 questions, too large for brute force, with numbers of up to 64 bits and conditions that name later questions. Seven in ten had a profile that was built from a known plan. None of those was called impossible, and no plan called the shortest was longer than the known one. Every block kept the rules, no restorable setting was left, and the `kept` rows and the warnings of hidden answers and stray values were right. Fifteen possible profiles gave up with exit code 3, the slowest after 72 seconds, much as in point 5 above.
- Most of those again, with one thing changed: the lines shuffled and every field moved by some bits, or `--max-extra` at the shortest plan's count and one below it. The answers agreed.
- Those that took under two seconds, against the program as it was before the checksum (21b10f6). Every listing, message and block was the same. In 5,000 more, adding a checksum on spare bytes changed just what the ticket says.
- Menus in the shapes that firmware has: boot orders, settings that exclude each other, ports with modes, fan curves, easy and advanced pages on the same bytes, two selectors, registers cut into fields, and locks that can't be undone. Also the deepest condition on a word of 64 flags, and blocks of 1 and 16 MB.
- The limits at 0 and at huge values, files in the wrong order, and text in UTF-16 or Latin-1. OUT as a hard link to BLOCK, a loop of links, a private file, an odd or overlong name, a write that fails, and the target of 40 runs at once.

### For the owner to decide
These follow README.md and NOTES.md too, and are written as above, with the worst first.

6. **Should a `#` that touches a name start a comment?** Firmware has names such as `PROCHOT#` and `Slot#1`. Without its quotes, any other odd name is refused, but these can be cut short with no warning:
   - With `size 1 / menu Slot#1 locked / toggle Fuse at 0 / end` and the block `00`, the lock is part of a comment. `Fuse = on` writes `01` and exits with 0. A menu's `when` or `needs` is lost the same way.
   - With `size 1 / choice Boot at 0 options USB=0 HDD=1 "HDD#2"=2`, `Boot = HDD#2` stores HDD and exits with 0.
7. **Should an extra edit that can't be undone be avoided, or warned of?** With `size 4 / toggle Lock at 0 when Lock == off / toggle A at 1 / toggle B at 2 / toggle T at 3 when Lock == on or A == on and B == on` and a block of zeros, `T = on` turns Lock on, and the menus can never turn it off again. Turning on A and B would have worked. It's listed like any other extra edit.
8. **Should a setting that comes into effect be listed?** This is the other side of point 1. With the example's menus, and a block of zeros but for `01` at offset 3 (LinkSpeed is gen1), `SataMode = RAID` also puts RaidLevel in effect as mirror, which nobody chose. The listing doesn't mention RaidLevel.
9. **Should `<` and `>` go by stored values where options are named by numbers?** With `size 2 / choice Speed at 0 options 3200=0 2400=1 1600=2 / toggle Fast at 1 needs Speed >= 2400` and the block `02 00`, `Fast = on` exits with 0 and leaves Speed at 1600, since 2 >= 1. README.md doesn't say which order is meant.
10. **Should giving up be quicker, and point to `--max-extra` when that's what is in the way?**
    - Take `number Core` of 0..15, `number Point` of 0..7, and a number for each pair, shown `when Core == i and Point == j`. On a block of zeros, changing all 128 takes 127 extra edits, and half a second with a high `--max-extra`. By default it says that "the search didn't finish within --max-states 200000". Ten times the states gives that message again, after 21 seconds. Among 4,800 other questions, with 2,800 more answers, the default run takes 59 seconds.
    - With a chain of 3,000 toggles, each shown when the next is on, and every fifth requested, it takes 61 seconds to say that `--max-extra 100` is too low. With `--max-extra 2400` it succeeds in under a second. I don't count that as a bug, since no real menu has such a chain.
11. **Is README.md's "usually" enough for the earlier ticket's "about a second at most"?** That was for 3,000 questions, half of their conditions `needs`, and 600 answers. With 100 switches that are off, and 2,900 toggles that each depend on either of two of them, such a run takes 4 seconds. With easy and advanced pages on the same bytes, it takes 5.

Also, with a locked question on the checksum's bits, choosing between exit codes 1 and 3 grows with the block, as README.md says. With 17 prerequisites it took a minute for 1 MB, and I stopped it after 280 seconds for 16 MB.
