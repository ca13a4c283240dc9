# Reviews

## 2027-01-07, of 25a7a3f
One bug, of speed. No wrong answer or panic was found.

### Bug: sharing in groups of 1,000 takes minutes when records have many fields
**Input.** 100,000 people aged 18 to 23 in 100 towns, half with no income. Each has a town, an age, an income, their spending and 40 other answers:
```stet
var rng = random.new(1), records = List<List<Value?>>()
for at in 0..100_000 {
  has_gap = rng.below(100) < 50
  age = F64(18 + rng.below(6))
  income: Value? = if has_gap { none } else { :number(F64(rng.below(90_000))) }
  spending = F64(rng.below(90_000))
  var record: List<Value?> = [:text("town {at % 100}"), :number(age), income, :number(spending)]
  for k in 0..40 { record.push(:text("answer {(at + k) % 7}")) }
  records.push(record)
}
```
The distance is the difference in age, or none above five years. The check is that spending doesn't exceed income. The other arguments are `[[0]]`, `:at_most(1)` and `:fair(1)`, so there's no wide group.

**The right answer** is to finish in seconds. The ticket on sharing (c5fb5a7) asks for "well under a minute" with this size, grouping, share of gaps, limit and distance, and the check is that of its case 7. README.md gives 1 second, and warns only of wide groups.

**What it did.** Built with `stet build`, it took 86 seconds, and 3 minutes with 100 other answers. Neither the distance nor the check reads those answers, and each run below with sharing filled 47,527 records.

| Input | First come | Sharing |
|-|-|-|
| As above | 2 s | 86 s |
| With 100 other answers | 3.5 s | 181 s |
| With no other answers | 0.2 s | 9 s |
| Sorted by spending | 2.6 s | 121 s |
| Aged 18 to 65, with no donor ruled out by age | 2 s | 88 s |

### For the owner to decide
These do what README.md or NOTES.md says, but could hurt a user.
- **Should an infinite distance rule a donor out?** A caller may mean that by it. With infinity for more than five years apart, a 31-year-old got an 80-year-old's income once the near donor was used up. The only sign is the outcome's `distance`.
- **Should empty text be lent?** A blank cell that's passed as `:text("")` leaves its record complete. From the ages and incomes (30, ""), (40, 200) and (31, ?), the last was reported as filled, with "".

Only NOTES.md mentions these two, so a caller who reads README.md isn't warned. Three other gaps behave as README.md warns: a donor that fails the check lends its bad value, ids above 2^53 given as numbers share a group, and a chain can move a record from distance 0 to 50.

### What was tried
- 100,000 random calls from an importing project, against a separate model written from the README and the tickets. They had both ways of giving out donors, all three kinds of limit, choices with all ten objections, chains, extreme seeds, no records, gaps in grouping fields, odd text, and tied, negative, infinite and NaN distances. Every outcome and message was one that the model allows.
- Known answers: a million twins in groups of two, a million choices of one donor, and a chain of 20,000 moves. Each was right, in under a second.
- Draws among seven tied donors, with consecutive, negative and widely spaced seeds. They were even.
- Times at 100,000 records, changing the order, ages, ties, limit, check and number of fields.
- An importer that must not panic, with its own claims about choices and the check. They were proved.
- Slips in a scratch copy: naming the wrong pair for a NaN, making one up, and passing over one. The prover accepted none. It calls four claims "empty", but stops once the tests and `fill_by_defaults` are taken out. That caller's check always passes and its distance is never NaN, so for it those claims have nothing to say.
