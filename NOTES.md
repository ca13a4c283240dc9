# Notes

## Rules that must always hold
1. A value that I observed never changes, and no record is lost or moved.
2. All of a record's gaps are filled from one donor, and exactly the borrowed values are marked. Its level is the first grouping that it shares with that donor.
3. Every filled record passes my check, even if I chose its donor.
4. No donor is used more often than its limit allows, counting my choices.
5. A donor is a record that was complete when I gave it, and never one that was filled.
6. My choices are applied first. A record whose donor I chose is filled from that donor, and no chain moves it to another.
7. Without sharing, the other records are served in input order. Each gets the nearest donor that will do and has a use left, from the first of its groups that has one. A tie goes to the earliest donor. It stays unfilled only if none of its groups has one.
8. With sharing, no other way of giving out the donors, within my choices, groups, distance, check and limits, fills more records.
9. With sharing, no record ends with a donor when a better one (an earlier grouping, or nearer in the same) would do and has a use left, unless I chose its donor.
10. With sharing, no donor wins a tie for standing earlier in the input, at a turn or within a chain.
11. The same input and seed always give the same answer. For a given seed and list of records, a draw depends only on which record is drawing and which donors are tied for it, and it stays the same if a donor that lost drops out. So when the town is the only grouping, adding, changing or removing a choice changes no outcome in another town.
12. The reason that I'm given for an unfilled record is true. I'm told that donors are used up exactly when only a limit kept one from filling it. With sharing, that means that no chain of moves frees one.
13. A call fails only for a real fault in my input, for a choice that can't be followed, or for a NaN distance to a donor that has a use left, in the group that's searched at a record's turn. It never passes over any of them, and looks for them in that order. Of the choices that can't be followed, the first in my list is reported, with its record, its donor and a true reason.
14. The package never panics, unless my distance or check does.
15. None of the six surveys that slow/instructions.sh runs takes over 3% more instructions than at commit edb4a80, in a project that imports the package. No test of that may fail because the machine is busy.

## Other rules
- Records share a group when their values are equal. Text is compared exactly, case and spaces included; 0 and -0 are one number; and the text "1" isn't the number 1.
- If every grouping names a field that a record lacks, its reason is `:no_donors`.
- A distance may be negative, and the most negative is the nearest.
- To find an unfilled record's reason, or a chain, the distance and the check are also run on used-up donors, even those whose limit is 0.
