// With sharing, the work should grow with the pairs of records and donors that share a group, and
// not with that times the number of chains. Counting the distances shows it on any machine.

import hotdeck { Value, fill }
import random
import ./helpers { anything, within_five_years }

port Meter {
  tick() pure -> Bool
}

type Counter {}

Counter is Meter {
  fn tick(self) -> Bool { true }
}

with Meter = Counter {}

fn metered(record: [Value?], donor: [Value]) -> F64? {
  if Meter.tick() { within_five_years(record, donor) } else { none }
}

// The fields are a town, an age, an income, a job and a club. There are about as many gaps as the
// donors have uses, but more of them among the young.
fn survey(edit rng: random.Rng, limit: Size) -> List<List<Value?>> {
  groups = rng.between(60, 120)
  skew = rng.between(2, 12)
  var ages = List.filled_by(3000, _ => rng.below(40))
  if rng.chance(0.5) { ages.sort() }
  ages.map(age => {
    gap_percent = 100 * limit / (limit + 1) + if age < 20 { skew } else { -skew }
    [
      :number(F64(rng.below(groups))),
      :number(F64(age)),
      if rng.below(100) < gap_percent { none } else { :number(100) },
      :number(F64(rng.below(groups))),
      :number(F64(rng.below(groups))),
    ]
  })
}

fn pair_count(records: [List<Value?>], field: Size) -> Int {
  records.group_by(record => "{record[field] else :text("")}").values().sum(group => {
    group.count(record => record.has(none)) * group.count(record => not record.has(none))
  })
}

test "each pair is measured only a few times, however the groupings cross" {
  set_time_limit(120s)
  var rng = random.new(each(0..6))
  limit = 1 + rng.below(2)
  records = survey(edit rng, limit)
  fields: List<Size> = if rng.chance(0.5) { [0, 3] } else { [0, 3, 4] }
  groupings = fields.map(field => List.filled(1, field))
  _ = fill(records, (a, b) => metered(a, b), anything, groupings, :at_most(limit), :fair(1))
  expect Meter.tick.calls.size <= 15 * fields.sum(field => pair_count(records, field))
}
