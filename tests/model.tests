// Compares `fill` with a slow model, which is written from the spec and shares no code with it.

import hotdeck { Filled, Outcome, Reason, ReuseLimit, Unfilled, Value, fill }
import random

data Case { records: List<List<Value?>>, groupings: List<List<Size>>, limit: ReuseLimit, salt: Int }

// There are few values, so that groups overlap, distances tie and donors run out.
const some_values: List<Value?> = [
  none,
  :text("a"),
  :text("1"),
  :number(1),
  :number(0.0),
  :number(-0.0),
]

fn random_case(seed: u64) -> Case {
  var rng = random.new(seed)
  width = 1 + rng.below(4)
  records = List.filled_by(rng.below(40), _ => {
    List.filled_by(width, _ => some_values[rng.below(some_values.size)])
  })

  groupings = List.filled_by(1 + rng.below(3), _ => {
    List.filled_by(rng.below(3), _ => Size(rng.below(width)))
  })

  limit: ReuseLimit = match rng.below(3) {
    0 => :unlimited
    1 => :at_most(rng.below(3))
    else => :per_record(records.map(_ => Size(rng.below(3))))
  }

  Case { records, groupings, limit, salt: rng.below(1000) }
}

// An arbitrary number that depends on all of the text.
fn Case.scramble(self, text: Str) -> Int {
  var hash = @salt
  for byte in text.bytes { hash = (hash * 31 + byte) % 1009 }
  hash
}

fn Case.distance(self, record: [Value?], donor: [Value]) -> F64? {
  number = @scramble("{record}{donor}") % 4
  if number == 3 { none } else { F64(number - 1) }
}

fn Case.is_valid(self, record: [Value]) -> Bool { @scramble("{record}") % 3 != 0 }

fn Case.is_used_up(self, donor: Size, earlier: [Outcome]) -> Bool {
  used = earlier.count(outcome => outcome is :filled(filled) and filled.donor == donor)
  match @limit {
    :unlimited => false
    :at_most(limit) => used >= limit
    :per_record(limits) => used >= limits[donor]
  }
}

// Lists every way to fill the record, and takes the best.
fn Case.expected(self, record: [Value?], earlier: [Outcome]) -> Outcome {
  if not record.has(none) { return :complete(record.filter_map(value => value)) }
  var ways = List<Filled>(), reason = Reason.no_donors
  for level, fields in @groupings {
    for donor, other in @records {
      if other.has(none) or fields.any(field => other[field] != record[field]) { continue }
      if reason == :no_donors { reason = :all_rejected }
      var values = other.filter_map(value => value)
      distance = @distance(record, values) else continue
      for field, value in record {
        if value is some(observed) { values[field] = observed }
      }

      if not @is_valid(values) { continue }
      reason = :used_up
      if @is_used_up(donor, earlier) { continue }
      is_borrowed = record.map(value => value is none)
      ways.push(Filled { values, is_borrowed, donor, level, distance })
    }
  }

  best = ways.min_by(way => (way.level, way.distance, way.donor))
    else return :unfilled(Unfilled { values: record, reason })
  :filled(best)
}

fn Case.outcomes(self) -> List<Outcome> {
  fill(@records, (a, b) => @distance(a, b), record => @is_valid(record), @groupings, @limit)
}

test "fill agrees with the model" (seed: u64) {
  case = random_case(seed)
  var expected = List<Outcome>()
  for record in case.records { expected.push(case.expected(record, expected)) }
  expect case.outcomes() == expected
}

test "the random cases reach every level and every reason" {
  var outcomes = List<Outcome>()
  for seed in 0..100 { outcomes.append(random_case(u64(seed)).outcomes()) }
  for level in 0..3 {
    expect outcomes.any(outcome => outcome is :filled(filled) and filled.level == level)
  }

  for reason in Reason.all {
    expect outcomes.any(outcome => outcome is :unfilled(unfilled) and unfilled.reason == reason)
  }
}
