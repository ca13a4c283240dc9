# hotdeck
A Stet package that fills a record's missing fields with values from a similar complete record, its *donor*, so that every filled value is one that really occurs. Statisticians call this nearest-neighbor hot-deck imputation.

You give it records, a distance, a validity check, groupings and a reuse limit. It takes the nearest donor in the record's group that gives a valid record, and widens the group in your order when none will do. Every borrowed value is marked.

## Using it
Add it to your project with `stet add DIR stats/hotdeck`, where DIR is this folder.

```stet
import stats/hotdeck { Value }

// Fields and records are known by their positions.
const town = 0
const age = 1
const income = 2

fn years_apart(record: [Value?], donor: [Value]) -> F64? {
  if record[age] is none { return 0 }  // With no age to go by, all donors are equally near.
  if record[age] is some(:number(a)) and donor[age] is :number(b) { (a - b).abs() } else { none }
}

fn no_child_earns(person: [Value]) -> Bool {
  person[age] is :number(years) and (years >= 16 or person[income] == :number(0))
}

fn main() {
  records: List<List<Value?>> = [
    [:text("Ashby"), :number(17), :number(6000)],
    [:text("Elmton"), :number(9), :number(0)],
    [:text("Ashby"), :number(15), none],  // none is a gap.
    [:text("Ashby"), :number(19), none],
    [:text("Ashby"), :number(20), none],
  ]

  outcomes = hotdeck.fill(
    records,
    years_apart,
    no_child_earns,
    groupings: [[town], []],  // The same town, and failing that, anywhere.
    reuse_limit: :at_most(1),
  )

  for outcome in outcomes {
    Console.print(match outcome {
      :complete(values) => "{values}"
      :filled(filled) => "{filled.values} borrowed {filled.is_borrowed} from record {filled.donor}"
      :unfilled(unfilled) => "not filled: {unfilled.reason}"
    })
  }
}
```
```text
[Ashby, 17, 6000]
[Elmton, 9, 0]
[Ashby, 15, 0] borrowed [false, false, true] from record 1
[Ashby, 19, 6000] borrowed [false, false, true] from record 0
not filled: every donor that would do has reached its reuse limit
```

demo/main.stet does the same for a survey in CSV. To try it: `stet build demo/main.stet -o tmp/demo && tmp/demo`.

| Argument | What it is |
|-|-|
| `records` | Lists of the same size, whose items are `:text(…)`, `:number(…)` or `none`. A number is an F64, so give a long id as text. |
| `distance` | How far a record with gaps is from a donor, or none to rule that donor out. Any field that it compares may be a gap in the record. |
| `is_valid` | Whether a record is acceptable as a donor would fill it. |
| `groupings` | The lists of fields that a donor must share with the record, in the order to try them. `[]` among them means any donor, and the default is `[[]]`. A grouping is passed over if the record lacks one of its fields. |
| `reuse_limit` | How many records a donor may fill in this call: `:unlimited`, which is the default, `:at_most(n)`, or `:per_record(limits)` with a limit for each record. |

There's one outcome for each record, in the same order.

| Outcome | What it holds |
|-|-|
| `:complete` | The values of a record that had no gaps. |
| `:filled` | The `values`, `is_borrowed` for each of them, the `donor`'s position, its `distance`, and the `level`, which is the position of the grouping that gave it. |
| `:unfilled` | The `values` as they were given, and a `reason`: `:no_donors` in its groups, `:all_rejected` by the distance or the check, or `:used_up`. |

`fill` fails with a `Problem` if the records differ in size, a value is NaN, there are no groupings, a grouping names a field that isn't there, or a list of limits has the wrong size. It also fails if the distance is NaN to a donor that has uses left, in a group that the search reaches for that record. A NaN distance to a used-up donor counts as a rejection.

- **Order matters.** Records are served in the order given, so put those that matter most first when donors are scarce. Of equally near donors the earliest wins, so shuffle the records first if their order could bias that.
- **Complete records aren't checked.** To bar donors that fail your check, have the distance return none for them.
- **Group large data.** Each record with gaps is measured against every donor that's left in its group. With a fifth of the records to fill, a million took 1 to 2 seconds in groups of 50, and 8 seconds in groups of 1,000, in 500 MB. 100,000 in a single group took 12 seconds.
- **On large data, think twice before ending with `[]`.** A record that no donor will do for, say because its observed values already fail your check, tries every donor in all of its groups. With 1% of such records, 100,000 in groups of 50 took 0.03 seconds, but 3 seconds with `[]` as the last grouping, and that time quadruples when the data doubles. Leave such records out, or end with a narrower grouping.
- **A limit of 0 doesn't make a group smaller.** Used-up donors are still stepped over for each record. To use only a sample of the donors, leave the others out of `records`.

## What's proved
Whenever `fill` returns outcomes:
- No record is lost or moved, and no observed value changes.
- All of a record's gaps are filled from one donor, and exactly those values are marked.
- A donor was complete as it was given, so a filled record never becomes one.
- Every filled record passes the check. The search runs your check on each before it accepts it.
- No donor exceeds its limit.
- A record's donor comes from the first grouping that has one that will do, and is the nearest there, leaving out those that earlier records used up. A tie goes to the earliest donor. A record stays unfilled only if no grouping has one.
- An unfilled record's reason is true. With `:no_donors`, none of its groups has a complete record. With `:all_rejected`, they have some, but none would do whatever the limits. With `:used_up`, at least one would do, and each that would had reached its limit by this record's turn.
- With the default groupings and limit, any donor may fill any number of records.

It's also proved to refuse the malformed records, groupings and limits listed above, with a `Problem` that's true of them. On any other input, it fails exactly when a distance is NaN to a donor that has uses left, in a group that the search reaches, and it then names such a record and donor. So without a NaN distance it returns outcomes.

`fill` never panics, unless your distance or check does, or memory runs out. None of its indexes needs a check at run time, and a program that says `must not panic` can call it. It's proved to end, too.

### Where the proofs stop
That `fill` doesn't panic is proved for any distance and check. The rest is proved for the demo's, and for any that can be written as a table of answers (proved.stet). That leaves out functions that panic or never end. The claims are on `fill`, in terms that rules.stet defines.

A claim of your own can rely on them, and they're then proved again for your distance and check. For that, write those so that they can't panic, with `record.get(age)` where the example has `record[age]`.

## What's only tested
- How a `Reason` or a `Problem` is worded, by examples.
- That printing a `Value` loses no text and no digits, on generated values. -0 prints as 0.
- That the first NaN distance is the one reported when several count, by comparison with a slow model on random tables.
- That a new project can add the package with no warning of a panic, and rely on a claim of `fill`'s (test/importer.sh).
- That the example above prints what it shows, and fills any pattern of gaps (test/readme.sh).

The times above were measured by hand, with test/large.stet. If the input is malformed in several ways, nothing checks which of them is reported.
