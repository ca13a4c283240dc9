# hotdeck
This Stet package fills the gaps in records, such as the unanswered questions in a survey. It takes the missing values from a similar complete record, called the *donor*, so every filled value is one that really occurs. Statisticians call this nearest-neighbor hot-deck imputation.

You call one function, `fill`, with your records, a distance, a validity check, groupings and a reuse limit. It takes the nearest donor in each record's group that gives a valid record, and widens the group in your order when none will do. It marks every value that it borrows.

It's proved that no observed value changes, that one complete record fills all of a record's gaps, that every filled record passes your check, and that no donor exceeds its limit. Speed and the fairness of draws are only tested. The full lists are under [What's proved](#whats-proved) and [What's only tested](#whats-only-tested).

## Filling your first records
Run these commands from this package's folder. They create a project beside it, and add the package to that project.

```sh
package=$PWD
stet new ../survey tool empty
cd ../survey
stet add "$package" stats/hotdeck
```

`stet add` says that the package "has 2 loops that may not terminate". You can go on, since [both are proved to end](#the-notice-about-loops).

Replace all of the new project's src/main.stet with this program.

```stet
import stats/hotdeck { Value }

// Fields and records are known by their positions.
const town = 0
const age = 1
const income = 2

fn years_apart(record: [Value?], donor: [Value]) -> F64? {
  if record[age] is none { return 0 }  // With no age to go by, all donors are equally near.
  if record[age] is some(:number(a)) and donor[age] is :number(b) { (a - b).abs() } else { none }
}

fn no_child_earns(person: [Value]) -> Bool {
  person[age] is :number(years) and (years >= 16 or person[income] == :number(0))
}

fn main() {
  records: List<List<Value?>> = [
    [:text("Ashby"), :number(17), :number(6000)],
    [:text("Elmton"), :number(9), :number(0)],
    [:text("Ashby"), :number(15), none],  // none is a gap.
    [:text("Ashby"), :number(19), none],
    [:text("Ashby"), :number(20), none],
  ]

  outcomes = hotdeck.fill(
    records,
    years_apart,
    no_child_earns,
    groupings: [[town], []],  // The same town, and failing that, anywhere.
    reuse_limit: :at_most(1),
  )

  for outcome in outcomes {
    Console.print(match outcome {
      :complete(values) => "{values}"
      :filled(filled) => "{filled.values} borrowed {filled.is_borrowed} from record {filled.donor}"
      :unfilled(unfilled) => "not filled: {unfilled.reason}"
    })
  }
}
```

Then run `stet run` in the new project's folder. It prints a line for each record.

```text
[Ashby, 17, 6000]
[Elmton, 9, 0]
[Ashby, 15, 0] borrowed [false, false, true] from record 1
[Ashby, 19, 6000] borrowed [false, false, true] from record 0
not filled: every donor that would do has reached its reuse limit
```

Records are counted from 0. Record 2 is a child, so the check rejects the income from its own town, and it borrows from Elmton. Record 3 gets the donor in its own town. That uses up both donors, so record 4 stays unfilled.

demo/main.stet does the same for a survey in CSV. To try it, run `stet build demo/main.stet -o tmp/demo && tmp/demo` in this package's folder.

## What you give and get back
| Argument | What it is |
|-|-|
| `records` | Lists of the same size, whose items are `:text(…)`, `:number(…)` or `none`. A number is an F64, so give a long id as text. Only `none` is a gap. **Empty text is a value, and is lent like any other,** so pass a blank cell as `none`. |
| `distance` | How far a record with gaps is from a donor, or none to rule that donor out. **An infinite distance doesn't rule a donor out,** and that donor is used once no nearer one is left, so return none instead. Any field that it compares may be a gap in the record. |
| `is_valid` | Whether a record is acceptable as a donor would fill it. |
| `groupings` | The lists of fields that a donor must share with the record, in the order to try them. `[]` among them means any donor, and the default is `[[]]`. A grouping is passed over if the record lacks one of its fields. |
| `reuse_limit` | How many records a donor may fill in this call: `:unlimited`, which is the default, `:at_most(n)`, or `:per_record(limits)` with a limit for each record. |
| `sharing` | How the donors are given out: `:first_come`, which is the default, or `:fair(seed)` with any whole number as the seed. |
| `choices` | The donors that you name yourself, each as `Choice { record, donor }`. By default there are none. |

There's one outcome for each record, in the same order.

| Outcome | What it holds |
|-|-|
| `:complete` | The values of a record that had no gaps. |
| `:filled` | The `values`, `is_borrowed` for each of them, the `donor`'s position, its `distance`, and the `level`, which is the position of the grouping that gave it. |
| `:unfilled` | The `values` as they were given, and a `reason`: `:no_donors` in its groups, `:all_rejected` by the distance or the check, or `:used_up`. |

`fill` fails with a `Problem` if the records differ in size, a value is NaN, there are no groupings, a grouping names a field that isn't there, or a list of limits has the wrong size. After those, it fails for [a choice that can't be followed](#choosing-a-donor-by-hand), and then for some [NaN distances](#nan-distances).

## How a record gets its donor
A donor *would do* for a record if it's in one of the record's groups, their distance is neither none nor NaN, and the filled record would pass your check. A donor is *used up* once it has reached its limit.

By default, donors go first come, first served. Each record with gaps has a *turn*, in the order that you gave them. At its turn, it takes the nearest donor that would do and isn't used up, from the first of its groups that has one.

- **Order matters.** Put the records that matter most first when donors are scarce. Of equally near donors the earliest wins, so use sharing if the records' order could bias that.
- **Complete records aren't checked.** To bar donors that fail your check, have the distance return none for them.

## Sharing the donors out
Sharing is the other way to give out the donors. To turn it on, add a line to the example's call:
```diff
     reuse_limit: :at_most(1),
+    sharing: :fair(2027),
```

Choose sharing when ties are common and the records are in some order. In a survey sorted by income, first come gives every tie to the poorest donor. Choose it too when donors are scarce, since it fills as many records as can be filled. That may cost some records a nearer donor, so keep the default if your earlier records should have the best ones, or if your groups are wide (see [Time and memory](#time-and-memory)).

The same donors would do for a record either way. With sharing, they're given out like this:
1. **Own group first.** Every record with gaps has a turn at the first grouping, in input order, before any tries the second, and so on. It takes the nearest donor there that would do and has a use left.
2. **Ties are spread.** Of equally near donors, the one that fills the fewest records so far wins, even with no limit. A tie that's left is drawn, with each donor equally likely. The same input and seed give the same answer.
3. **Nobody is stranded needlessly.** Each record that's still unfilled, in input order, may then take over a filled record's donor, if that record can move to another that would do. That may displace a third, and so on, in a *chain* of moves. A chain with the fewest moves is used, and its last record takes its best donor with a use left: the earliest grouping, then the nearest, then as in rule 2.

Among equally short chains, the stranded record takes the best donor that it can: the earliest grouping, then the nearest, then by a draw among those that give a chain that short. If several of that donor's records could make way, the one that has had it longest does. Each displaced record but the last chooses in the same way.

**Draws hold still.** For a given seed and list of records, a draw depends only on which record is drawing and which donors are tied for it. If a tied donor that it didn't draw drops out of the tie, it draws the same one. Different records draw independently, and no donor wins for standing earlier in the input. A draw goes by positions, so inserting, removing or reordering records redraws them.

**A record keeps one order of the donors for all of its ties,** so its later draws aren't independent of its earlier ones. A donor that lost a draw at the record's turn is less likely to win a later tie in a chain against a donor that wasn't in that draw. If it lost to one rival, it beats a new one about one time in three, and not one in two.

A moved record's values, `donor` and `distance` are those of its final donor, and its `level` is the first grouping that they share. `:used_up` means that some donor would do, but no chain frees one.

## Choosing a donor by hand
If you know a better donor for a record than the nearest, name the two by their positions. This works with sharing and without. Add a line to the first example:
```diff
     reuse_limit: :at_most(1),
+    choices: [hotdeck.Choice { record: 3, donor: 1 }],
```

Record 3 now takes its income from record 1, though record 0 is nearer and in its own town. That's record 1's only use, so record 2 goes unfilled, and record 4 gets record 0.

- **A chosen record's outcome has the usual form.** Its `distance` is the one to that donor, and its `level` is the first grouping that they share.
- **Choices come first,** wherever their records stand. Each counts against its donor's limit, and as a record that it fills when ties are spread. The other records are then filled as usual, and sharing never moves a chosen one.
- **A choice affects other records only through the donors' uses.** It redraws nobody else's tie. If the town is your only grouping, then with the same seed, adding, changing or removing a choice changes no outcome in another town.
- **A choice doesn't override your groups, distance, check or limits.** If one can't be followed, `fill` fails with `:bad_choice(record, donor, objection)`, which prints as "record 2 can't be filled from donor 1: the distance rules the donor out". The first such choice in your list is reported, with the first of these objections that applies.

| Objection | What's wrong |
|-|-|
| `:no_such_record`, `:no_such_donor` | That position doesn't exist. |
| `:no_gaps` | The record has nothing to fill. |
| `:already_chosen` | An earlier choice names the same record. |
| `:donor_has_gaps` | The donor wasn't complete as it was given. |
| `:not_in_groups` | The donor is in none of the record's groups. |
| `:ruled_out`, `:nan_distance` | The distance between them is none, or NaN. |
| `:fails_check` | The filled record wouldn't pass your check. |
| `:over_limit` | The donor's limit is 0, or earlier choices have used it up. |

## NaN distances
NaN is neither nearer nor farther than anything, so return none when you mean to rule a donor out. If your distance does return NaN, what happens depends on where `fill` meets it.

- **At a record's turn, it fails the call** with `:nan_distance(record, donor)`, if the donor has a use left and is in a group that's searched at that turn. That's so even if another donor would do, and whatever your check would say of this one.
- **To a used-up donor, it counts as a rejection,** and the call goes on.
- **While chains are sought, it only rules that donor out** for that record.
- **To a donor that you chose, it fails the call** as a choice that can't be followed. A chosen record has no turn, so it's never measured against any other donor.

## Time and memory
These times were measured by hand, with test/large_first_come.stet, test/large_shared.stet, test/large_chosen.stet, test/crossing.stet and test/many_fields_in_a_minute.stet, apart from the survey with three groupings.

### With first come
- **Group large data.** Each record with gaps is measured against every donor that's left in its group. With a fifth of the records to fill, a million took 1 to 2 seconds in groups of 50, and 8 seconds in groups of 1,000, in 500 MB. 100,000 in a single group took 12 seconds.
- **On large data, think twice before ending with `[]`.** A record that no donor will do for, say because its observed values already fail your check, tries every donor in all of its groups. With 1% of such records, 100,000 in groups of 50 took 0.03 seconds, but 3 seconds with `[]` as the last grouping, and that time quadruples when the data doubles. Leave such records out, or end with a narrower grouping.
- **A limit of 0 doesn't make a group smaller.** Used-up donors are still stepped over for each record. To use only a sample of the donors, leave the others out of `records`.

### With sharing
In this table, half of the records have a gap, the limit is 1, and a donor is at most five years apart in age. Memory grows with the records, and not with the pairs of records and donors.

| Records | Groupings | First come | Sharing | Memory |
|-|-|-|-|-|
| 100,000 | Groups of 1,000 | 0.3 s | 1 s | 50 MB |
| 1,000,000 | Groups of 1,000 | 6 s | 10 to 14 s | 500 MB |
| 100,000 | Town, then job, in groups of 1,000 | 0.3 s | 4 to 6 s | 55 MB |
| 100,000 | Town, then job, in groups of 50 | 0.1 s | 1 s | 55 MB |
| 100,000 with a check, and 44 to 104 fields | Groups of 1,000 | 1 to 2 s | 4 to 7 s | Up to 1.3 GB |
| 20,000 | One group | 0.3 s | 1 to 5 s | 15 MB |
| 20,000 | Groups of 1,000, then `[]` | 0.06 s | 3 to 6 s | 15 MB |

Longer chains and more groupings take longer. The slowest survey of 100,000 that was tried in groups of 1,000 had three groupings that cut across each other and a check, and took 45 seconds.

**With scarce donors, don't share large data in a wide group, even as the last grouping.** The searches for chains may measure every filled record against every donor in its groups, several times over. With `[]` after the groups of 1,000, one survey of 100,000 still took a second, but another took 2 minutes.

### With choices
A choice needs no search. Half a million of them, among a million records in one group, took 0.3 seconds.

## What's proved
Whenever `fill` returns outcomes, with sharing or without:
- No record is lost or reordered, and no observed value changes.
- All of a record's gaps are filled from one donor, and exactly those values are marked.
- A donor was complete as it was given, so a filled record never becomes one.
- Every filled record passes your check. Complete records aren't checked, even those that lend.
- No donor exceeds its limit, counting your choices.
- A record whose donor you chose is filled from that donor.
- A filled record's distance is the one to its donor, and its level is the first grouping that they share.
- An unfilled record's reason is true. With `:no_donors`, none of its groups has a complete record. With `:all_rejected`, they have some, but none would do. With `:used_up`, at least one would do, and each that would has reached its limit.

Without sharing:
- Unless you chose its donor, a record gets the nearest that would do and has a use left at its turn, from the first grouping that has one. A tie goes to the earliest donor. The record stays unfilled only if no grouping has one.
- With the default groupings and limit, any donor may fill any number of records.

With sharing:
- No other way of giving out the donors that would do, within your choices and limits, fills more records.
- Unless you chose a record's donor, each better one that would do has reached its limit. Better means from an earlier grouping, or nearer in the same. Which record gets a donor that several want is only tested, and so is how ties are spread.

`fill` fails in just three ways:
1. It refuses the malformed records, groupings and limits listed above, with a `Problem` that's true of them.
2. If those are well formed, it refuses the first choice that can't be followed, and names its record, its donor and an objection that's true.
3. It can fail for a NaN distance from a record with no choice to a donor in one of its groups, and it names the two. That happens exactly when the donor has a use left, in a group that's searched at the record's turn. With sharing, exactly when it happens is only tested.

`fill` never panics, unless your distance or check does, or memory runs out, so a program that says `must not panic` can call it. It ends if your distance and check do, but nothing is proved about how long it takes.

### The notice about loops
The two loops that `stet add` reports are the one that searches for a chain and the one that makes its moves. The proof that they end relies on the package's claims, which `stet add` doesn't prove, so it can only say that they "may not terminate". `fill` claims that it ends, and that covers both loops. To prove it for yourself, run `stet prove deps` in your project.

### Where the proofs stop
That `fill` doesn't panic is proved for any distance and check. The rest takes it that yours always return an answer: it's proved for a distance and a check that look their answers up in tables, whatever the tables hold (proved.stet). The claims are on `fill`, in terms that rules.stet defines.

A claim of your own can rely on `fill`'s, which are then proved again for your distance and check. For that, write the two so that they can't panic, with `record.get(age)` where the example has `record[age]`.

## What's only tested
- The finer rules of sharing have examples, and are compared with a slow model on random tables. They are the order of the turns, that each takes the nearest donor that's left, that a tie goes to the donor that fills the fewest (chosen records included), that a chain is the shortest and which one is used, that a filled record stays filled, and exactly when a NaN fails the call.
- Tests over 3,000 seeds and 3,000 towns check that a draw is fair and that a seed repeats it. Others check that it's fair within chains too.
- Random tables and examples check that draws hold still, that records draw independently, and that a choice leaves other towns alone.
- The large surveys above, and smaller random ones, check that sharing stays quick when groupings cross or records have many fields.
- test/instructions.sh runs drawn surveys in a project that imports the package, with a plain distance and with three that weigh the fields. Each has to give the same donors, levels, distances and reasons as commit edb4a80, in at most 3% more instructions. It's skipped without valgrind or that commit. slow/instructions.sh does the same for surveys of up to 100,000 people, and is run by hand, since it takes five minutes.
- Slow models check which objection is given when several are true of a choice, and that the first NaN distance is reported when several would fail the call.
- Examples check how a `Reason`, an `Objection` or a `Problem` is worded, that an empty list of choices changes no answer, and that an infinite distance and empty text are taken as described above.
- Generated values check that printing a `Value` loses no text and no digits, though -0 prints as 0.
- test/importer.sh checks that a new project can add the package with no warning of a panic, and rely on a claim of `fill`'s.
- test/readme.sh follows the steps above in a new project. It checks that the example prints what it shows, with sharing too, does what's said above with a choice, and fills any pattern of gaps.

If the input is malformed in several ways, nothing checks which of them is reported.
