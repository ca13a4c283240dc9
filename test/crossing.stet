// Shares out the donors of 100,000 people by town and then by job, and prints the times.

import hotdeck { Value }
import random
import ./surveys { age, town, try_survey }

const job = 3
const town_then_job: List<List<Size>> = [[town], [job]]

// `young_gaps` is the percentage of those under 49 who lack an income. Half of all the people do.
fn survey(groups: Size, young_gaps: Int) -> List<List<Value?>> {
  var rng = random.new(1), records = List<List<Value?>>()
  for _ in 0..100_000 {
    years = 18 + rng.below(62)
    chance = if years < 49 { young_gaps } else { 100 - young_gaps }
    pay: Value? = if rng.below(100) < chance { none } else { :number(F64(rng.below(90_000))) }
    home = rng.below(groups)
    work = rng.below(groups)
    records.push([:text("town {home}"), :number(F64(years)), pay, :text("job {work}")])
  }

  records
}

fn in_order_of_age(records: [List<Value?>]) -> List<List<Value?>> {
  records.sorted_by(record => if record[age] is some(:number(years)) { years } else { 0.0 })
}

// Each `most` is what sharing fills, and it's proved that no way of giving out donors fills more.
fn main() {
  young = survey(100, 60)
  try_survey("more gaps among the young", young, _ => true, town_then_job, most: 44_897)

  sorted = in_order_of_age(survey(100, 50))
  try_survey("in order of age", sorted, _ => true, town_then_job, most: 49_779)

  scattered = in_order_of_age(survey(2000, 50))
  try_survey("in 2,000 towns and jobs", scattered, _ => true, town_then_job, most: 49_751)
}
