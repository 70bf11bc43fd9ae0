# Notes

## Rules that must always hold
1. Every edit is one that I could have made in the menus: its question is available at that moment, and allows the value.
2. If a block is written, every answer that I asked for holds in it, and is in effect in it. Otherwise nothing is written.
3. A locked setting never changes, even through another question or the checksum, where they share its bytes.
4. A bit that no question describes never changes, and nor does the block's size. The checksum describes its own bytes, and not those that it adds up.
5. Every answer that changed is listed, and no extra edit is made that wasn't needed in the plan as it is without `--put-back`.
6. I'm never told that my profile is impossible when the search only ran into a limit.
7. An extra edit never has the last word on a bit of an answer that I asked for. If it changes one, a later `requested` edit enters that bit, at a question whose place includes it. A `restored` edit counts as extra here.
8. With `--put-back`, a setting is left over only if no single edit could restore it, and it's listed.
9. If the menus declare a checksum, it's right in any block that's written.
10. No part of a name is ever taken for a comment.
11. No setting goes out of effect without a warning.
12. Exit code 1 means that no edits, at any question, would work once the checksum is stored.

## Other rules
- A requested question may end up hidden, with a warning, so a profile can open a menu, change something in it and close it again. To keep one shown, put its prerequisites in the profile.
- Without `--put-back`, prerequisites aren't put back unless the profile asks for their old answers.
- In `needs`, a comparison with a question that isn't in effect is false, whatever its symbol. So `A != on` is then false, and `not A == on` is true.
- A question needs those that its `needs` conditions name, even in a branch that can never matter. Sharing bits with a question isn't needing it. A loop is reported at a line that has one of its `needs`.
- When answers that have `needs` are refused, the reason given is that they can't be "in place and in effect", unless the search has shown that they can't even be stored.
- `--put-back` can't restore a value that the question doesn't allow, so that setting is `left`. One that another's restore puts back through shared bits is `shared`, and isn't left over.
- A `restored` edit stays where it was placed, even if one that's placed afterwards comes before it and has already stored its value.
- `--put-back` makes a restore even if that leaves an extra edit unnecessary in hindsight, as with `Turbo needs A == on or B == off`. Rule 5 and "needed for" are judged on the plan without its `restored` edits.
- A checksum that the menus don't declare is left as it was.
- The search takes no account of the checksum, so its edits have to store the answers and put them in effect by themselves. Until the last edit, conditions read whatever BLOCK and the edits left in the checksum's bits.
- Rule 12 is about one run, whose edits keep rules 1, 3 and 7. So an answer whose question would only be revealed by a checksum that an earlier run has stored gets exit code 1.
- If storing the checksum would break rule 2 or 3, nothing is written and the exit code is 3, even where no other plan could work.
- A profile still gets exit code 1 if it's shown to be impossible without its answers on the checksum's bits, and without each `needs` condition that reads those bits, directly or through others. So does one that disagrees with a locked setting or with itself.
- `--put-back` holds back a restore that would make the checksum break rule 2 or 3, unless the plan so far has that fault too.
- A setting on the checksum's bits is restored only if it lacks its old answer, and would then have it, once the checksum is stored. If a later restore changes the sum, it's `shared` and `left` after all.
- Rule 7 also covers an answer that the starting block had, if an extra edit disturbs it on the way. One that no edit disturbs is `kept`, even if its question is hidden.
- Any requested question on a bit can enter it, so two answers on the same bits are met by entering either. The other is then `shared`, or `kept` if the starting block had it.
- If an extra edit has already stored the right value, the answer is entered again, as in `requested Boost: on -> on`, and counted in the last line. The search makes an edit that changes nothing only where rule 7 calls for it.
- An extra edit that reveals a question so that its answer can be entered is "needed for" that question.
- For availability, a condition reads the stored bits of the question that it names, even if that one is hidden, or holds a value that it doesn't allow.
- The starting block may hold values that aren't allowed. They're left alone. If the plan reveals such a value, or puts one into a shown question through shared bits, the listing warns of it.
- "Shown when", in a warning or a refusal, quotes only the conditions that are false: in the new block for a warning, and in the starting block for a refusal.
- A locked question may be requested with the answer that it already has. A question that overlaps a locked one may take any allowed value that keeps the locked bits.
- An edit is `requested` if it enters the profile's answer at that question. Any other that the search makes is `extra`, even a temporary change to a requested question.
- Where several values would do for an extra edit, it usually takes the one closest to the block's. Where several questions would, it prefers one that a condition names, and then the narrowest.
- When other questions cut a number's bits into pieces, only about 256 combinations of the pieces are tried, along with each value that a condition compares its bits with and those on either side. All are rounded to its step. A number that allows at most 256 values, or 4,096 with a step above 1, loses none that way. If that may have missed a plan, a failure has exit code 3 and not 1. That's assumed of any such number that bears on the answers, even one that's never shown.
- Lines end in LF or CR LF. Any other line break is refused, even in a comment, where it could hide the next line.
- Names are case-sensitive. A question's name is unique in the whole file, as is the checksum's, a choice's options have different names and values, and a profile answers a question at most once.
- A profile chooses an option only by its name. In a condition, a word is an option's name if there is one, and otherwise a number. A question called `not` or `never` needs quotes there.
- A menu called `locked` needs quotes, so that leaving out a name can't lose a lock.
- A condition can nest 200 deep, counting the comparison itself.
