# Notes

## Open questions
- **Does the time for sharing "in groups of 1,000" cover a last grouping of `[]`?** It's taken not to, since that makes one wide group, for which the owner has said that the README's warnings are enough. With `[[town]]`, 100,000 such records take about a second. With `[[town], []]` they can take over 15 minutes, since showing that a chain is the shortest means measuring most pairs of records and donors, and pairs aren't kept.

## Rules that must always hold
1. A value that I observed never changes, and no record is lost or moved.
2. All of a record's gaps are filled from one donor, and exactly the borrowed values are marked.
3. Every filled record passes my check.
4. No donor is used more often than its limit allows.
5. A donor is a record that was complete when I gave it, and never one that was filled.
6. Without sharing, records are served in input order. Each gets the nearest donor that will do and has a use left, from the first of its groups that has one. A tie goes to the earliest donor. It stays unfilled only if none of its groups has one.
7. With sharing, no other way of giving out the donors, within my groups, distance, check and limits, fills more records.
8. With sharing, no record ends with a donor when a better one (an earlier grouping, or nearer in the same) would do and has a use left. Its level is the first grouping that it shares with its donor.
9. The same input and seed always give the same answer.
10. The reason that I'm given for an unfilled record is true. I'm told that donors are used up exactly when only a limit kept one from filling it. With sharing, that means that no chain of moves frees one.
11. A call fails only for a real fault in my input, or for a NaN distance to a donor that has a use left, in the group that's searched at a record's turn. It never passes over either.
12. The package never panics, unless my distance or check does.

## Other rules
- Records share a group when their values are equal. Text is compared exactly, case and spaces included; 0 and -0 are one number; and the text "1" isn't the number 1.
- Only none is a gap. Empty text is an observed value.
- If every grouping names a field that a record lacks, its reason is `:no_donors`.
- A distance may be negative or infinite. An infinite one doesn't rule a donor out.
- A NaN distance that fails the call does so whatever the check would say of that donor.
- To find an unfilled record's reason, or a chain, the distance and the check are also run on used-up donors, even those whose limit is 0.
