# Notes

## Open questions
- **May a complete record that fails the check be a donor?** The spec asks only that a donor is complete and that the filled record passes, so it may, and it can lend the very value that's wrong: a child's impossible income can go to an adult. Some statistical offices bar such donors. A caller can do that by having the distance return none for them.
- **Who gets a donor that several records want?** The spec doesn't say. Records are served in input order, and a choice is never undone. So a record can be left unfilled though another assignment would have filled them all. An earlier record that has widened its search can even take the only donor in a later record's own group. Serving every record at one grouping before trying the next would stop that, but an earlier record would no longer always come first.
- **What is the group of a record that lacks a grouping field?** It's taken to be unknown, so each grouping that names the field is passed over for that record. If they all name it, the reason is `:no_donors`, as for a group with no complete record. It could have a reason of its own.
- **When does a NaN distance count?** The spec doesn't say. It fails the call if the donor has uses left, and is in a group that the search reaches for that record, whatever the check would say. A donor that's used up, or whose limit is 0, can't be chosen, so it never fails the call. For an unfilled record's reason, a NaN to such a donor is a rejection, since a higher limit wouldn't let it fill the record.
- **Must wide groups be fast when few of their donors can be chosen?** The spec gives no sizes. A record that can't be filled tries every donor in its groups, and every record steps over the used-up ones, so both costs grow with the square of a group's size. Avoiding the first would take a check of records that still have gaps, and the second a separate index of the donors that are left.

## Rules that must always hold
1. A value that I observed never changes, and no record is lost or moved.
2. All of a record's gaps are filled from one donor, and exactly the borrowed values are marked.
3. Every filled record passes my check.
4. No donor is used more often than its limit allows.
5. A donor is a record that was complete when I gave it, and never one that was filled.
6. A record gets the nearest donor that will do, from the first of its groups that has one. A tie goes to the earliest donor. It stays unfilled only if none of its groups has one.
7. The reason that I'm given for an unfilled record is true. I'm told that donors are used up exactly when only a limit kept one from filling it.
8. A call fails only for a real fault in my input, or for a NaN distance that counts (see above). It never passes over either.
9. The package never panics, unless my distance or check does.

## Other rules
- Records share a group when their values are equal. Text is compared exactly, case and spaces included; 0 and -0 are one number; and the text "1" isn't the number 1.
- Only none is a gap. Empty text is an observed value.
- A distance may be negative or infinite. An infinite one doesn't rule a donor out.
- To find an unfilled record's reason, the distance and the check are also run on used-up donors, even those whose limit is 0.
- With no records, a grouping may name any field.
