# Reviews

## 2027-01-07, of 25a7a3f
One bug, of speed. No wrong answer or panic was found.

### Bug: sharing in groups of 1,000 takes minutes when records have many fields
**Input.** 100,000 people aged 18 to 23 in 100 towns, half with no income. Each has a town, an age, an income, their spending and 40 other answers:
```stet
var rng = random.new(1), records = List<List<Value?>>()
for at in 0..100_000 {
  has_gap = rng.below(100) < 50
  age = F64(18 + rng.below(6))
  income: Value? = if has_gap { none } else { :number(F64(rng.below(90_000))) }
  spending = F64(rng.below(90_000))
  var record: List<Value?> = [:text("town {at % 100}"), :number(age), income, :number(spending)]
  for k in 0..40 { record.push(:text("answer {(at + k) % 7}")) }
  records.push(record)
}
```
The distance is the difference in age, or none above five years. The check is that spending doesn't exceed income. The other arguments are `[[0]]`, `:at_most(1)` and `:fair(1)`, so there's no wide group.

**The right answer** is to finish in seconds. The ticket on sharing (c5fb5a7) asks for "well under a minute" with this size, grouping, share of gaps, limit and distance, and the check is that of its case 7. README.md gives 1 second, and warns only of wide groups.

**What it did.** Built with `stet build`, it took 86 seconds, and 3 minutes with 100 other answers. Neither the distance nor the check reads those answers, and each run below with sharing filled 47,527 records.

| Input | First come | Sharing |
|-|-|-|
| As above | 2 s | 86 s |
| With 100 other answers | 3.5 s | 181 s |
| With no other answers | 0.2 s | 9 s |
| Sorted by spending | 2.6 s | 121 s |
| Aged 18 to 65, with no donor ruled out by age | 2 s | 88 s |

### For the owner to decide
These do what README.md or NOTES.md says, but could hurt a user.
- **Should an infinite distance rule a donor out?** A caller may mean that by it. With infinity for more than five years apart, a 31-year-old got an 80-year-old's income once the near donor was used up. The only sign is the outcome's `distance`.
- **Should empty text be lent?** A blank cell that's passed as `:text("")` leaves its record complete. From the ages and incomes (30, ""), (40, 200) and (31, ?), the last was reported as filled, with "".

Only NOTES.md mentions these two, so a caller who reads README.md isn't warned. Three other gaps behave as README.md warns: a donor that fails the check lends its bad value, ids above 2^53 given as numbers share a group, and a chain can move a record from distance 0 to 50.

### What was tried
- 100,000 random calls from an importing project, against a separate model written from the README and the tickets. They had both ways of giving out donors, all three kinds of limit, choices with all ten objections, chains, extreme seeds, no records, gaps in grouping fields, odd text, and tied, negative, infinite and NaN distances. Every outcome and message was one that the model allows.
- Known answers: a million twins in groups of two, a million choices of one donor, and a chain of 20,000 moves. Each was right, in under a second.
- Draws among seven tied donors, with consecutive, negative and widely spaced seeds. They were even.
- Times at 100,000 records, changing the order, ages, ties, limit, check and number of fields.
- An importer that must not panic, with its own claims about choices and the check. They were proved.
- Slips in a scratch copy: naming the wrong pair for a NaN, making one up, and passing over one. The prover accepted none. It calls four claims "empty", but stops once the tests and `fill_by_defaults` are taken out. That caller's check always passes and its distance is never NaN, so for it those claims have nothing to say.

## 2027-01-08, of 0d2afa8
One more bug, also of speed. No wrong answer or panic was found. The code hasn't changed since the review above, so its bug is still open.

### Bug: sharing takes minutes when two narrow groupings cut across each other
**Input.** 100,000 people in 100 towns and 100 jobs, half with no income. The younger ones lack it a little more often:
```stet
var rng = random.new(1), records = List<List<Value?>>()
for _ in 0..100_000 {
  age = 18 + rng.below(62)
  chance = if age < 49 { 60 } else { 40 }
  income: Value? = if rng.below(100) < chance { none } else { :number(F64(rng.below(90_000))) }
  town = rng.below(100)
  job = rng.below(100)
  records.push([:text("town {town}"), :text("job {job}"), :number(F64(age)), income])
}
```
The groupings are `[[0], [1]]`: the same town, and failing that, the same job. Every group has about 1,000 records. The distance is the difference in age, or none above five years, and every record passes the check. The other arguments are `:at_most(1)` and `:fair(1)`.

**The right answer** is to finish in "well under a minute", which the ticket on sharing (c5fb5a7) asks for with this size, size of group, share of gaps, limit and distance. The ticket on choices (f32c836) excuses only a last grouping that takes in everyone. README.md gives 1 second for groups of 1,000, and warns only of wide groups.

**What it did.** Built with `stet build`, it took 11 minutes, and filled 44,897 records. Unlike the first review's bug, this needs no check and no extra fields. The times are rough, since several runs shared the machine.

| Input | First come | Sharing |
|-|-|-|
| As above | 0.5 s | 652 s |
| 50,000 people, in 50 towns and 50 jobs | 0.2 s | 120 s |
| 25,000 people, in 25 towns and 25 jobs | 0.07 s | 28 s |
| In order of age, with a gap in 50% at every age | 0.3 s | 288 s |
| The same, in 2,000 towns and 2,000 jobs, so groups of 50 | 0.1 s | 51 s |
| As above, grouped by `[[0]]`, by `[[1]]` or by `[[0, 1], [0]]` | 0.4 s | 2 to 3 s |
| As above, with a limit of 2 | 0.5 s | 0.6 s |

### For the owner to decide
Neither of these breaks a stated rule, but each could hurt a user.
- **With sharing, should one choice redraw the donors in unrelated groups?** An analyst who reviews the results, corrects one record and runs again with the same seed gets mostly new values. Take the input above with `chance = 50`, `[[0]]` and no limit. Record 1 gets donor 96829. Choosing that very donor for it changed the donors of 42,371 of the 49,745 filled records in *other* towns. With a limit of 1 it was also 85%, and with first come none changed. README.md says only that the others are "filled as usual".
- **Should a tie within a chain go to the earliest donor?** README.md says that it does, and it brings back a little of the bias that sharing is meant to remove. Take the input above with `[[0]]`, and a gap in 60% of those under 30 and 20% of the rest. The 3,733 filled incomes at ages 18 to 21 averaged 45,262 in random order, 43,507 with the poorest first, and 47,122 with the richest first. The average over all ages moved by less than 1%.

### What was tried
- Times at 100,000 records with crossing and nested groupings, gaps that depend on age, ages with no ties in rising and falling order, 90% and 99% gaps with limits of 9 and 99, and every donor tied. Without crossing groupings, the slowest was 19 s, for sharing with every donor tied and 104 fields.
- Changes that should leave the answer alone, on 1,000 surveys of 300 records with crossing groupings, with sharing and without. None changed it. They were: a limit given for each record, the largest limit in place of none, repeated groupings and fields, distances scaled by 1e300 and by 1e-320, and every donor fed back as a choice, in reverse order. With sharing, reversing the records and the groupings filled just as many.
- A million twins with awkward group keys: numbers that differ only in their high or low bits, long texts that differ only in the middle, a repeated field and a pair of fields. Each got its twin, and the slowest call took about 2 s.
- An importer that must not panic, whose distance loops over the fields with weights that it captures. Its claims about observed values and limits were proved.
- `stet release` of the package and of a project with the README's example, `stet prove deps` in that project, and the README's command for the demo. All passed.
