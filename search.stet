// Finding a record's donor.

part of hotdeck

// `donors` has an item for each record, which is its values if it was given complete.
type Pool { donors: List<List<Value>?>, levels: List<Groups> }

data Candidate { donor: Size, distance: F64 }

spec fn Pool.holds(self, records: [List<Value?>]) -> Bool {
  @donors.size == records.size and every at in 0..records.size {
    if @donors[at] is some(values) {
      is_complete_as(records[at], values)
    } else {
      has_gap(records[at])
    }
  }
}

fn Pool.new(records: [List<Value?>], groupings: [List<Size>]) -> Pool {
  claim result.holds(records)

  donors = records.map(complete_values)
  var positions = List<Size>()
  for position, values in donors {
    if values is not none { positions.push(position) }
  }

  Pool { donors, levels: groupings.map(fields => Groups.new(records, positions, fields)) }
}

// Returns none if the record has a gap.
fn complete_values(record: [Value?]) -> List<Value>? {
  claim if result is some(values) { is_complete_as(record, values) } else { has_gap(record) }

  var values = List<Value>()
  for value in record { values.push(try value) }
  values
}

fn Pool.values_of(self, donor: Size) -> [Value] {
  @donors[donor] else panic("only a complete record is offered as a donor")
}

fn Pool.outcome_for(
  self,
  records: [List<Value?>],
  position: Size,
  uses_left: [Size],
  distance: pure fn([Value?], [Value]) -> F64?,
  is_valid: pure fn([Value]) -> Bool,
) -> Outcome fails Problem {
  proved require position < records.size and uses_left.size == records.size and @holds(records)
  proved require every other in records { other.size == records[0].size }
  claim succeeds or fails :nan_distance(_, _)
  claim if succeeds { is_faithful(records, records[position], result) }
  claim if succeeds and result is :filled(filled) {
    is_valid(filled.values) and uses_left[filled.donor] > 0
  }

  if @donors[position] is some(values) { return :complete(values) }
  record = records[position]
  for level, groups in @levels {
    candidates = @candidates(position, record, groups.donors_for(record), uses_left, distance)
    chosen = nearest_passing(candidates, donor => is_valid(merged(record, @values_of(donor))))
      else continue
    return :filled(Filled {
      values: merged(record, @values_of(chosen.donor)),
      is_borrowed: record.map(value => value is none),
      donor: chosen.donor,
      level,
      distance: chosen.distance,
    })
  }

  :unfilled(Unfilled {
    values: record,
    reason: @why_unfilled(position, record, uses_left, distance, is_valid),
  })
}

// Only the used-up donors are tried, since the search has rejected all the others.
fn Pool.why_unfilled(
  self,
  position: Size,
  record: [Value?],
  uses_left: [Size],
  distance: pure fn([Value?], [Value]) -> F64?,
  is_valid: pure fn([Value]) -> Bool,
) -> Reason fails Problem {
  var reason = Reason.no_donors
  for groups in @levels {
    for donor in groups.donors_for(record) {
      reason = :all_rejected
      if uses_left[donor] > 0 or @measure(position, record, donor, distance) is none { continue }
      if is_valid(merged(record, @values_of(donor))) { return :used_up }
    }
  }

  reason
}

fn Pool.candidates(
  self,
  position: Size,
  record: [Value?],
  group: [Size],
  uses_left: [Size],
  distance: pure fn([Value?], [Value]) -> F64?,
) -> List<Candidate> fails Problem {
  claim succeeds or fails :nan_distance(_, _)
  claim if succeeds {
    every candidate in result {
      candidate.donor < uses_left.size and uses_left[candidate.donor] > 0
    }
  }

  var candidates = List<Candidate>()
  for donor in group {
    if uses_left[donor] == 0 { continue }
    measured = @measure(position, record, donor, distance) else continue
    candidates.push(Candidate { donor, distance: measured })
  }

  candidates
}

fn Pool.measure(
  self,
  position: Size,
  record: [Value?],
  donor: Size,
  distance: pure fn([Value?], [Value]) -> F64?,
) -> F64? fails Problem {
  measured = try distance(record, @values_of(donor))

  // NaN is neither nearer nor farther than anything, so any choice would be arbitrary.
  if measured.is_nan() { fail :nan_distance(position, donor) }
  measured
}

// The nearest of all usually passes. Trying it first saves building and checking a filled record
// for each candidate that's merely the nearest so far, which in sorted data is half of them.
fn nearest_passing(candidates: [Candidate], passes: pure fn(Size) -> Bool) -> Candidate? {
  first = try nearest(candidates, _ => true)
  if passes(first.donor) { first } else { nearest(candidates, passes) }
}

// A tie goes to the earlier candidate.
fn nearest(candidates: [Candidate], passes: pure fn(Size) -> Bool) -> Candidate? {
  claim if result is some(chosen) {
    passes(chosen.donor) and any candidate in candidates { identical(candidate, chosen) }
  }

  var best: Candidate? = none
  for candidate in candidates {
    if best is some(held) and held.distance <= candidate.distance { continue }
    if passes(candidate.donor) { best = candidate }
  }

  best
}

fn merged(record: [Value?], donor: [Value]) -> List<Value> {
  List.filled_by(record.size, field => record[field] else donor[field])
}
