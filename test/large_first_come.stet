// Fills a large made-up survey by first come, in nested groups, checks the outcomes and prints the
// time. The optional arguments are the numbers of records and of towns.

import hotdeck { Outcome, Value }
import random

const region = 0
const town = 1
const age = 2
const income = 3
const reuse_limit = 2

data Usage {}
data BrokenRule { record: Size }

// One record in five lacks its income.
fn survey(size: Size, towns: Size) -> List<List<Value?>> {
  var rng = random.new(1), records = List<List<Value?>>()
  for _ in 0..size {
    home = rng.below(towns)
    years = rng.below(90)
    pay = if years < 16 { 0 } else { rng.below(90_000) }
    answer: Value? = if rng.below(5) == 0 { none } else { :number(F64(pay)) }
    records.push([:text("region {home / 10}"), :text("town {home}"), :number(F64(years)), answer])
  }

  records
}

fn years_apart(record: [Value?], donor: [Value]) -> F64? {
  if record.get(age) is some(some(:number(a))) and donor.get(age) is some(:number(b)) {
    (a - b).abs()
  } else {
    none
  }
}

fn no_child_earns(person: [Value]) -> Bool {
  person.get(age) is some(:number(years)) and (years >= 16 or person.get(income) == :number(0))
}

fn check_outcomes(records: [List<Value?>], outcomes: [Outcome]) {
  var used = List.filled(records.size, 0)
  for at, record in records {
    if not record.has(none) { continue }
    :filled(filled) = outcomes[at] else fail BrokenRule { record: at }
    used[filled.donor] += 1
    is_right = used[filled.donor] <= reuse_limit
      and no_child_earns(filled.values)
      and records[filled.donor][income] == filled.values[income]
      and record[age] == filled.values[age]
    if not is_right { fail BrokenRule { record: at } }
  }
}

fn main() {
  (size, towns) = match Env.args().map(word => word.to_int()) {
    [] => (100_000, 200)
    [some(a), some(b)] if a >= 0 and b >= 1 => (a, b)
    else => fail Usage {}
  }

  records = survey(size, towns)
  groupings: List<List<Size>> = [[region, town], [region], []]
  start = Clock.monotonic()
  outcomes = hotdeck.fill(records, years_apart, no_child_earns, groupings, :at_most(reuse_limit))
  Console.print("{size} records in {towns} towns took {Clock.monotonic() - start}")
  check_outcomes(records, outcomes)
}
