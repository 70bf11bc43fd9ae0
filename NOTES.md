# Notes

## Open questions
- **Does a requested question have to be available in the final block?** We say no. An answer holds when its bits have that value, so a profile can open a menu, change something in it and close it again. The listing warns of each requested question that ends up hidden. To keep one shown, put its prerequisites in the profile.
- **May an answer be entered through another question that has the same bytes?** Only if that question is requested, or is a prerequisite. Otherwise a request for a RAID level could be "met" by changing the AHCI link speed, with RAID still off.
- **Are prerequisites put back afterwards?** No, since the answer that needed one may do nothing without it. To have one put back, give its old answer in the profile.
- **What about a checksum in the block?** No question describes it, so it's left as it was.

## Rules that must always hold
1. Every edit is one that I could have made in the menus: its question is available at that moment, and allows the value.
2. If a block is written, every answer that I asked for holds in it. Otherwise nothing is written.
3. A locked setting never changes, even through another question that shares its bytes.
4. A bit that no question describes never changes, and nor does the block's size.
5. Every answer that changed is listed, and no extra edit is made that wasn't needed.
6. I'm never told that my profile is impossible when the search only ran into a limit.
