// Shares out scarce donors in a large made-up survey, checks the outcomes and prints the times. The
// optional arguments are the numbers of records and of towns, and then "wide" to end with `[]`.

import hotdeck { Value }
import random
import ./surveys { town, try_survey }

data Usage {}

data Person { town: Int, age: Int, income: Int? }

// Half of the people lack an income.
fn survey(size: Int, towns: Int) -> List<Person> {
  var rng = random.new(1)
  List.filled_by(size, at => Person {
    town: at % towns,
    age: rng.below(90),
    income: if rng.below(2) == 0 { none } else { some(rng.below(90_000)) },
  })
}

fn Person.record(self) -> List<Value?> {
  [:text("town {@town}"), :number(F64(@age)), @income.map(pay => Value.number(F64(pay)))]
}

// Ages lie on a line, so the most are filled if each, from the youngest up, takes the youngest
// donor that will do.
fn most_filled(group: [Person]) -> Int {
  by_age = group.sorted_by(person => person.age)
  donors = by_age.filter(person => person.income is not none)
  var next = 0, filled = 0
  for person in by_age.filter(person => person.income is none) {
    while donors.get(next) is some(donor) and donor.age < person.age - 5 { next += 1 }
    if donors.get(next) is some(donor) and donor.age <= person.age + 5 {
      next += 1
      filled += 1
    }
  }

  filled
}

fn try_people(title: Str, people: [Person], is_wide: Bool) {
  records = people.map(person => person.record())
  groupings: List<List<Size>> = if is_wide { [[town], []] } else { [[town]] }
  groups = people.group_by(person => if is_wide { 0 } else { person.town })
  most = groups.values().sum(group => most_filled(group))
  try_survey(title, records, _ => true, groupings, most)
}

fn main() {
  words = Env.args()
  is_wide = words.size == 3 and "{words[2]}" == "wide"
  (size, towns) = match words[..words.size - Int(is_wide)].map(word => word.to_int()) {
    [] => (100_000, 100)
    [some(a), some(b)] if a >= 0 and b >= 1 => (a, b)
    else => fail Usage {}
  }

  people = survey(size, towns)
  try_people("in random order", people, is_wide)

  // This strands the oldest and leaves the youngest donors, so the chains are long.
  try_people("sorted by age", people.sorted_by(person => person.age), is_wide)
}
