// Shares out the donors of 100,000 people who each have many answers that nothing reads, with a
// check on their spending, and prints the times.

import hotdeck { Sharing, Value }
import random

const town = 0
const age = 1
const income = 2
const spending = 3

data NotTheMost { filled: Size }
data TooSlow {}

// They're aged 18 to 23 and live in 100 towns, and half lack an income.
fn survey(other_answers: Size) -> List<List<Value?>> {
  var rng = random.new(1), records = List<List<Value?>>()
  for at in 0..100_000 {
    has_gap = rng.below(100) < 50
    years = F64(18 + rng.below(6))
    pay: Value? = if has_gap { none } else { :number(F64(rng.below(90_000))) }
    spent = F64(rng.below(90_000))
    var record: List<Value?> = [:text("town {at % 100}"), :number(years), pay, :number(spent)]
    for k in 0..other_answers { record.push(:text("answer {(at + k) % 7}")) }
    records.push(record)
  }

  records
}

fn within_five_years(record: [Value?], donor: [Value]) -> F64? {
  some(some(:number(a))) = record.get(age) else return none
  some(:number(b)) = donor.get(age) else return none
  if (a - b).abs() <= 5 { (a - b).abs() } else { none }
}

fn spends_within_income(person: [Value]) -> Bool {
  some(:number(spent)) = person.get(spending) else return false
  person.get(income) is some(:number(pay)) and spent <= pay
}

fn try_survey(title: Str, records: [List<Value?>]) {
  for sharing in [Sharing.first_come, :fair(1)] {
    start = Clock.monotonic()
    outcomes =
      hotdeck.fill(records, within_five_years, spends_within_income, [[town]], :at_most(1), sharing)
    time = Clock.monotonic() - start
    filled = outcomes.count(outcome => outcome is :filled(_))
    Console.print("{title}, {sharing}: filled {filled} in {time}")
    if sharing is :fair(_) and filled != 47_527 { fail NotTheMost { filled } }
    if time > 1m { fail TooSlow {} }
  }
}

fn main() {
  try_survey("40 other answers", survey(40))
  try_survey("100 other answers", survey(100))

  var sorted = survey(40)
  sorted.sort_by(record => if record[spending] is some(:number(spent)) { spent } else { 0.0 })
  try_survey("in order of spending", sorted)
}
