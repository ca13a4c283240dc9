// Shares out the donors of 100,000 people who each have many answers that nothing reads, with a
// check on their spending, and prints the times. Each call has to finish in a minute.

import hotdeck { Value }
import random
import ./surveys { spending, spends_within_income, town, try_survey }

// The most that can be filled, which depends on neither the other answers nor the records' order.
const most = 47_527

// They're aged 18 to 23 and live in 100 towns, and half lack an income.
fn survey(other_answers: Size) -> List<List<Value?>> {
  var rng = random.new(1), records = List<List<Value?>>()
  for at in 0..100_000 {
    has_gap = rng.below(100) < 50
    years = F64(18 + rng.below(6))
    pay: Value? = if has_gap { none } else { :number(F64(rng.below(90_000))) }
    spent = F64(rng.below(90_000))
    var record: List<Value?> = [:text("town {at % 100}"), :number(years), pay, :number(spent)]
    for k in 0..other_answers { record.push(:text("answer {(at + k) % 7}")) }
    records.push(record)
  }

  records
}

fn main() {
  try_survey("40 other answers", survey(40), spends_within_income, [[town]], most)
  try_survey("100 other answers", survey(100), spends_within_income, [[town]], most)

  var sorted = survey(40)
  sorted.sort_by(record => if record[spending] is some(:number(spent)) { spent } else { 0.0 })
  try_survey("in order of spending", sorted, spends_within_income, [[town]], most)
}
