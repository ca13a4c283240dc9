// Shares out the donors of 20,000 people in 20 towns, and then again with one choice. No outcome in
// another town may change.

import hotdeck { Choice, Outcome, ReuseLimit, Value }
import random
import ./surveys { town, within_five_years }

data NoneFilled {}
data Redrawn { count: Int }

// Half of the people lack an income.
fn survey() -> List<List<Value?>> {
  var rng = random.new(1), records = List<List<Value?>>()
  for _ in 0..20_000 {
    income: Value? = if rng.below(2) == 0 { none } else { :number(F64(rng.below(90_000))) }
    records.push([:text("town {rng.below(20)}"), :number(F64(18 + rng.below(62))), income])
  }

  records
}

fn share(records: [List<Value?>], limit: ReuseLimit, choices: [Choice]) -> List<Outcome> {
  hotdeck.fill(records, within_five_years, _ => true, [[town]], limit, :fair(1), choices)
}

fn main() {
  records = survey()
  for limit in [ReuseLimit.unlimited, :at_most(1)] {
    before = share(records, limit, [])
    record = before.find_where(outcome => outcome is :filled(_)) else fail NoneFilled {}
    :filled(filled) = before[record] else fail NoneFilled {}
    after = share(records, limit, [Choice { record, donor: filled.donor }])
    var count = 0
    for at, other in records {
      if other[town] != records[record][town] and after[at] != before[at] { count += 1 }
    }

    if count > 0 { fail Redrawn { count } }
  }
}
