// Shares out the donors of 100,000 people by town and then by job, and prints the times.

import hotdeck { Sharing, Value }
import random

const town = 0
const job = 1
const age = 2

data NotTheMost { filled: Size, most: Size }
data TooSlow {}

// `young_gaps` is the percentage of those under 49 who lack an income. Half of all the people do.
fn survey(groups: Size, young_gaps: Int) -> List<List<Value?>> {
  var rng = random.new(1), records = List<List<Value?>>()
  for _ in 0..100_000 {
    years = 18 + rng.below(62)
    chance = if years < 49 { young_gaps } else { 100 - young_gaps }
    pay: Value? = if rng.below(100) < chance { none } else { :number(F64(rng.below(90_000))) }
    home = rng.below(groups)
    work = rng.below(groups)
    records.push([:text("town {home}"), :text("job {work}"), :number(F64(years)), pay])
  }

  records
}

fn in_order_of_age(records: [List<Value?>]) -> List<List<Value?>> {
  records.sorted_by(record => if record[age] is some(:number(years)) { years } else { 0.0 })
}

fn within_five_years(record: [Value?], donor: [Value]) -> F64? {
  some(some(:number(a))) = record.get(age) else return none
  some(:number(b)) = donor.get(age) else return none
  if (a - b).abs() <= 5 { (a - b).abs() } else { none }
}

// `most` is how many the plain breadth-first search filled.
fn try_survey(title: Str, records: [List<Value?>], most: Size) {
  for sharing in [Sharing.first_come, :fair(1)] {
    start = Clock.monotonic()
    outcomes =
      hotdeck.fill(records, within_five_years, _ => true, [[town], [job]], :at_most(1), sharing)
    time = Clock.monotonic() - start
    filled = outcomes.count(outcome => outcome is :filled(_))
    Console.print("{title}, {sharing}: filled {filled} in {time}")
    if sharing is :fair(_) and filled != most { fail NotTheMost { filled, most } }
    if time > 1m { fail TooSlow {} }
  }
}

fn main() {
  try_survey("more gaps among the young", survey(100, 60), 44_897)
  try_survey("in order of age", in_order_of_age(survey(100, 50)), 49_779)
  try_survey("in 2,000 towns and jobs", in_order_of_age(survey(2000, 50)), 49_751)
}
