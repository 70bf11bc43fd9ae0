# Reviews

## 2027-01-09, at 11c09b7
**No bug found.** Everything below was run through the built program.

### What was tried
- About 87,000 small random menus, against a new brute-force model that shares nothing with the tests'. They had shared bits, nested and locked menus, `needs` and checksums, and each was run plainly, with `--put-back`, and with a tiny `--max-states` too. Every block kept the rules and every plan called the shortest was. No restorable setting was left, no profile was wrongly called impossible (by NOTES.md's rules), and nothing panicked.
- About 2,000 runs on menus of 60 to 3,000 questions, looking at exit codes and times. Also a selector with 200 pages, a word of 64 flags, 60,000 options, 20,000 nested menus and conditions of 5,000 comparisons.
- Each mistake in a `checksum` line, a checksum at the edge of its range or over only itself, keywords as names, odd numbers, CR LF, and a 64-bit field across nine bytes.
- OUT as a link, a folder, a pipe, a device or another path to an input. Inputs from pipes, a short block, a closed standard output, and a run on its own output.

### For the owner to decide
These all follow README.md and NOTES.md, but could hurt a user. The worst come first. In the menus, `/` stands for a new line.

1. **Should an extra edit be allowed to take a locked setting out of effect?** With `size 3 / toggle Tpm at 0 / toggle Attest at 1 locked needs Tpm == on / toggle Clear at 2 when Tpm == off` and the block `01 01 00`, `Clear = on` turns Tpm off and exits with 0. Attest keeps its bits, but the firmware now ignores it, and the listing never mentions it. An unlocked setting gets no warning either. Putting `Attest = on` in the profile protects it.
2. **Should the fewest edits win over the fewest changed settings?** With `size 2 / toggle A at 0 bit 0 / toggle B at 0 bit 1 / toggle SecureBoot at 0 bit 7 / choice Preset at 0 options safe=0x80 open=3 / toggle T at 1 needs A == on and B == on` and the block `80 00`, `T = on` sets Preset to open, which turns SecureBoot off. Turning on A and B would have left it alone. There's a `shared` row for it, but `--put-back` neither restores it nor lists it as `left`, as no edit was made at SecureBoot itself.
3. **Should a hidden setting be warned of when it gets a value that it doesn't allow?** With `size 2 / toggle Expert at 0 / number Delay at 1 / number Volts at 1 range 0..10 when Expert == on` and the block `00 05`, `Delay = 200` lists `shared    Volts: 5 -> 200` with no warning. Volts is hidden, but it's in effect.
4. **Should a question be allowed on the checksum's bits?** This is NOTES.md's open question. Besides what it says there, exit code 1 then means less than "impossible":
   - With `size 3 / number A at 0 / number Pad at 1 / number Old at 2 locked / checksum Sum at 2 over 0..1` and the block `05 00 05`, `A = 4` is refused with "no other plan works either". Adding `Pad = 1` works, but only prerequisites are considered.
   - With `size 3 / number A at 0 / number View at 2 when never / toggle T at 1 needs View == 5 / checksum Sum at 2 over 0..0` and the block `05 01 07`, `T = on` is refused, though just storing the right checksum would put it in effect.
5. **Is a minute too long for a very large profile?** With 3,000 questions, of which about 6% are whole bytes or words over their neighbors, profiles of 1,100 to 1,840 answers often took 5 to 40 seconds. Five of 60 gave up at `--max-states`, the slowest after 66 seconds. Each quarter of that profile took about a second or less. README.md says that such numbers cost more, but its example takes 3 seconds.

Also, the last line writes one count with a comma and the others without: `3010 requested and 20 extra, with 3,030 bytes changed`.
