// Shares out scarce donors in a large made-up survey, checks the outcomes and prints the times. The
// optional arguments are the numbers of records and of towns, and then "wide" to end with `[]`.

import hotdeck { Outcome, Sharing, Value }
import random

const town = 0
const age = 1
const income = 2

data Usage {}
data BrokenRule { record: Size }
data NotTheMost { filled: Size, most: Int }
data TooSlow {}

data Person { town: Int, age: Int, income: Int? }

// Half of the people lack an income.
fn survey(size: Int, towns: Int) -> List<Person> {
  var rng = random.new(1)
  List.filled_by(size, at => Person {
    town: at % towns,
    age: rng.below(90),
    income: if rng.below(2) == 0 { none } else { some(rng.below(90_000)) },
  })
}

fn Person.record(self) -> List<Value?> {
  [:text("town {@town}"), :number(F64(@age)), @income.map(pay => Value.number(F64(pay)))]
}

fn within_five_years(record: [Value?], donor: [Value]) -> F64? {
  some(some(:number(a))) = record.get(age) else return none
  some(:number(b)) = donor.get(age) else return none
  if (a - b).abs() <= 5 { (a - b).abs() } else { none }
}

// Ages lie on a line, so the most are filled if each, from the youngest up, takes the youngest
// donor that will do.
fn most_filled(group: [Person]) -> Int {
  by_age = group.sorted_by(person => person.age)
  donors = by_age.filter(person => person.income is not none)
  var next = 0, filled = 0
  for person in by_age.filter(person => person.income is none) {
    while donors.get(next) is some(donor) and donor.age < person.age - 5 { next += 1 }
    if donors.get(next) is some(donor) and donor.age <= person.age + 5 {
      next += 1
      filled += 1
    }
  }

  filled
}

fn check_outcomes(records: [List<Value?>], outcomes: [Outcome]) {
  var is_used = List.filled(records.size, false)
  for at, record in records {
    :filled(filled) = outcomes[at] else continue
    donor = records[filled.donor].filter_map(value => value)
    is_right = not is_used[filled.donor]
      and within_five_years(record, donor) == filled.distance
      and (filled.level == 0) == (record[town] == donor[town])
      and filled.values[income] == donor[income]
    if not is_right { fail BrokenRule { record: at } }
    is_used[filled.donor] = true
  }
}

fn try_survey(title: Str, people: [Person], is_wide: Bool) {
  records = people.map(person => person.record())
  groupings: List<List<Size>> = if is_wide { [[town], []] } else { [[town]] }
  groups = people.group_by(person => if is_wide { 0 } else { person.town })
  most = groups.values().sum(group => most_filled(group))
  for sharing in [Sharing.first_come, :fair(1)] {
    start = Clock.monotonic()
    outcomes = hotdeck.fill(records, within_five_years, _ => true, groupings, :at_most(1), sharing)
    time = Clock.monotonic() - start
    filled = outcomes.count(outcome => outcome is :filled(_))
    Console.print("{title}, {sharing}: filled {filled} in {time}")
    check_outcomes(records, outcomes)
    if sharing is :fair(_) and filled != most { fail NotTheMost { filled, most } }
    if time > 1m { fail TooSlow {} }
  }
}

fn main() {
  words = Env.args()
  is_wide = words.size == 3 and "{words[2]}" == "wide"
  (size, towns) = match words[..words.size - Int(is_wide)].map(word => word.to_int()) {
    [] => (100_000, 100)
    [some(a), some(b)] if a >= 0 and b >= 1 => (a, b)
    else => fail Usage {}
  }

  people = survey(size, towns)
  try_survey("in random order", people, is_wide)

  // This strands the oldest and leaves the youngest donors, so the chains are long.
  try_survey("sorted by age", people.sorted_by(person => person.age), is_wide)
}
