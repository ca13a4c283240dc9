# Notes

## Open questions
- Should a record's draw in a chain be independent of its own earlier draws? Rule 16 means that a record keeps one order of the donors for all of its ties. So a donor that lost at the record's turn is less likely to win a later tie against one that wasn't in the first, as in one time in three, though never for its place in the input. Drawing afresh would make that even, but would break rule 16, so I kept the rule.

## Rules that must always hold
1. A value that I observed never changes, and no record is lost or moved.
2. All of a record's gaps are filled from one donor, and exactly the borrowed values are marked.
3. Every filled record passes my check, even if I chose its donor.
4. No donor is used more often than its limit allows, counting my choices.
5. A donor is a record that was complete when I gave it, and never one that was filled.
6. My choices are applied first. Without sharing, the other records are then served in input order. Each gets the nearest donor that will do and has a use left, from the first of its groups that has one. A tie goes to the earliest donor. It stays unfilled only if none of its groups has one.
7. With sharing, no other way of giving out the donors, within my choices, groups, distance, check and limits, fills more records.
8. With sharing, no record ends with a donor when a better one (an earlier grouping, or nearer in the same) would do and has a use left, unless I chose its donor. A record's level is the first grouping that it shares with its donor.
9. The same input and seed always give the same answer.
10. The reason that I'm given for an unfilled record is true. I'm told that donors are used up exactly when only a limit kept one from filling it. With sharing, that means that no chain of moves frees one, and a chain never moves a chosen record.
11. A call fails only for a real fault in my input, for a choice that can't be followed, or for a NaN distance to a donor that has a use left, in the group that's searched at a record's turn. It never passes over any of them.
12. The package never panics, unless my distance or check does.
13. A record whose donor I chose is filled from that donor and never from any other, at the first grouping that they share.
14. An empty list of choices changes no answer.
15. Of the choices that can't be followed, the first in my list is reported, with its record, its donor and a true reason, once the rest of the input has been found well formed.
16. For a given seed and list of records, a draw depends only on which record is drawing and which donors are tied for it. If a tied donor that it didn't draw drops out, it draws the same one.
17. With the same seed, adding, changing or removing a choice changes no outcome in another town, when the town is the only grouping.
18. With sharing, no donor wins a tie for standing earlier in the input, at a turn or within a chain.

## Other rules
- Records share a group when their values are equal. Text is compared exactly, case and spaces included; 0 and -0 are one number; and the text "1" isn't the number 1.
- If every grouping names a field that a record lacks, its reason is `:no_donors`.
- A distance may be negative.
- A NaN distance that fails the call does so whatever the check would say of that donor.
- To find an unfilled record's reason, or a chain, the distance and the check are also run on used-up donors, even those whose limit is 0.
- A choice that would break rule 3, 4 or 5 can't be followed. Of the choices that name one donor, the first that goes over its limit is the one at fault.
- A choice that repeats an earlier one exactly is refused too.
- A chosen record has no turn, so it's measured only against its own donor, and a NaN distance to another doesn't fail the call.
