# Notes

## Rules that must always hold
1. Every edit is one that I could have made in the menus: its question is available at that moment, and allows the value.
2. If a block is written, every answer that I asked for holds in it and is in effect, and any checksum that the menus declare is right. Otherwise nothing is written.
3. A locked setting never changes, even through another question or the checksum, where they share its bytes. Nor does the block's size, or a bit that no question describes. The checksum describes its own bytes, and not those that it adds up.
4. An extra edit never has the last word on a bit of an answer that I asked for, even one that the starting block had. If it changes one, a later `requested` edit enters that bit, at a question whose place includes it. A `restored` edit counts as extra here.
5. No extra edit is made that wasn't needed in the plan as it is without `--put-back`.
6. Every answer that changed is listed, and no setting goes out of effect without a warning.
7. With `--put-back`, a setting is left over only if no single edit could restore it, and it's listed.
8. I'm told that my profile is impossible, with exit code 1, only if no edits, at any question, would work once the checksum is stored. I'm never told so when the search only ran into a limit. This is about one run, whose edits keep rules 1, 3 and 4, so an answer whose question would only be revealed by a checksum that an earlier run has stored gets exit code 1.
9. No part of a name is ever taken for a comment.

## Other rules
**Reading the files**
- Lines end in LF or CR LF. Any other line break is refused, even in a comment, where it could hide the next line.
- Names are case-sensitive. A question's name is unique in the whole file, as is the checksum's, and a choice's options have different names and values.
- In a condition, a word is an option's name if there is one, and otherwise a number.
- A question called `not` or `never` needs quotes in a condition. A menu called `locked` needs them too, so that leaving out a name can't lose a lock.
- A condition can nest 200 deep, counting the comparison itself.
- A question needs those that its `needs` conditions name, even in a branch that can never matter. Sharing bits with a question isn't needing it. A loop is reported at a line that has one of its `needs`.

**Conditions and stored values**
- For availability, a condition reads the stored bits of the question that it names, even if that one is hidden, or holds a value that it doesn't allow.
- The starting block may hold values that aren't allowed. They're left alone. If the plan reveals such a value, or puts one into a shown question through shared bits, the listing warns of it.
- A locked question may be requested with the answer that it already has. A question that overlaps a locked one may take any allowed value that keeps the locked bits.

**Choosing the edits**
- A requested question may end up hidden, with a warning, so a profile can open a menu, change something in it and close it again. To keep one shown, put its prerequisites in the profile. An answer that no edit disturbs is `kept`, even if its question is hidden.
- Any requested question on a bit can enter it, so two answers on the same bits are met by entering either. The other is then `shared`, or `kept` if the starting block had it.
- Where several values would do for an extra edit, it usually takes the one closest to the block's. Where several questions would, it prefers one that a condition names, and then the narrowest.
- When other questions cut a number's bits into pieces, only about 256 combinations of the pieces are tried, along with each value that a condition compares its bits with and those on either side. All are rounded to its step. A number that allows at most 256 values, or 4,096 with a step above 1, loses none that way. If that may have missed a plan, a failure has exit code 3 and not 1. That's assumed of any such number that bears on the answers, even one that's never shown.

**The checksum**
- Until the last edit, conditions read whatever BLOCK and the edits left in the checksum's bits, and the edits have to store the answers and put them in effect by themselves. If storing the checksum then breaks rule 2 or 3, the exit code is 3, even where no other plan could work. If there are no such edits, it's 1 only if the profile disagrees with a locked setting or with itself, or is shown to be impossible without its answers on the checksum's bits, and without each `needs` condition that reads those bits, directly or through others.

**Restores**
- A restore is made only if its question allows the old value, and the setting lacks that answer and would then have it, both once the checksum is stored. It's held back if it would make the checksum break rule 2 or 3, unless the plan so far has that fault too. It's made even if that leaves an extra edit unnecessary in hindsight, as with `Turbo needs A == on or B == off`.
- A restore stays where it was placed, whatever later ones do. One of those may come before it and have stored its value already. One may change the sum, so that a restored setting on the checksum's bits is `shared` and `left` after all. And a setting that another's restore puts back through shared bits is `shared`, and isn't left over.

**The listing and the messages**
- Any edit of the search's that doesn't enter the profile's answer at its question is `extra`, even a temporary change to a requested question. One that reveals a question so that its answer can be entered is "needed for" that question. An answer that's entered again counts as `requested` in the last line.
- "Shown when", in a warning or a refusal, quotes only the conditions that are false: in the new block for a warning, and in the starting block for a refusal.
- When answers that have `needs` are refused, the reason given is that they can't be "in place and in effect", unless the search has shown that they can't even be stored.
