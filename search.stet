// Finding a record's donor.

part of hotdeck

// `donors` has an item for each record, which is its values if it was given complete.
type Pool { donors: List<List<Value>?>, levels: List<Groups> }

data Candidate { donor: Size, distance: F64 }

fn Pool.new(records: [List<Value?>], groupings: [List<Size>]) -> Pool {
  proved require are_sound(records) and have_fields(records, groupings)
  claim result.holds(records) and result.groupings() == groupings

  donors = records.map(complete_values)
  var positions = List<Size>()
  for position, values in donors {
    if values is not none { positions.push(position) }
  }

  Pool { donors, levels: groupings.map(fields => Groups.new(records, positions, fields)) }
}

// Returns none if the record has a gap.
fn complete_values(record: [Value?]) -> List<Value>? {
  claim if result is some(values) { is_complete_as(record, values) } else { has_gap(record) }
  claim if result is some(values) { identical(values, values_in(record)) }

  var values = List<Value>()
  for value in record { values.push(try value) }
  values
}

fn Pool.values_of(self, donor: Size) -> [Value] {
  @donors[donor] else panic("only a complete record is offered as a donor")
}

fn Pool.outcome_for(
  self,
  records: [List<Value?>],
  position: Size,
  uses_left: [Size],
  distance: pure fn([Value?], [Value]) -> F64?,
  is_valid: pure fn([Value]) -> Bool,
) -> Outcome fails Problem {
  proved require position < records.size and uses_left.size == records.size and @holds(records)
  proved require are_sound(records)
  claim succeeds or fails :nan_distance(_, _)
  claim if fails :nan_distance(at, donor) {
    at == position and meets_nan(records, @groupings(), at, donor, uses_left, distance, is_valid)
  }

  claim if succeeds { is_faithful(records, records[position], result) }
  claim if succeeds and result is :filled(filled) {
    is_valid(filled.values) and uses_left[filled.donor] > 0
  }

  claim if succeeds {
    is_as_reported(records, @groupings(), records[position], result, distance, is_valid)
  }

  claim if succeeds {
    every donor in 0..records.size {
      if uses_left[donor] > 0 {
        is_no_better(records, @groupings(), records[position], donor, result, distance, is_valid)
          and hides_no_nan(records, @groupings(), records[position], donor, result, distance)
      }
    }
  }

  claim if succeeds and result is :unfilled(unfilled) {
    unfilled.reason.is_true_of(records, @groupings(), records[position], distance, is_valid)
  }

  if @donors[position] is some(values) { return :complete(values) }
  record = records[position]
  for level, groups in @levels {
    invariant every earlier in 0..level {
      every donor in 0..records.size {
        if uses_left[donor] > 0 and is_in_group(records, record, @groupings()[earlier], donor) {
          offer(record, records[donor], distance, is_valid) is none
            and not is_nan_away(record, records[donor], distance)
        }
      }
    }

    proof lists_the_group(groups, records, position)
    candidates = @candidates(position, record, groups.donors_for(record), uses_left, distance)
    prove every donor in 0..records.size {
      if uses_left[donor] > 0
          and is_in_group(records, record, groups.fields, donor)
          and offer(record, records[donor], distance, is_valid) is some(offered) {
        @would_pass(record, donor, is_valid) and any candidate in candidates {
          candidate.donor == donor and candidate.distance == offered
        }
      }
    }

    prove every donor in 0..records.size {
      if uses_left[donor] > 0 and is_in_group(records, record, groups.fields, donor) {
        not is_nan_away(record, records[donor], distance)
      }
    }

    chosen = @nearest_passing(record, candidates, is_valid) else continue
    return :filled(Filled {
      values: merged(record, @values_of(chosen.donor)),
      is_borrowed: record.map(value => value is none),
      donor: chosen.donor,
      level,
      distance: chosen.distance,
    })
  }

  prove every level in 0..@levels.size {
    every donor in 0..records.size {
      @levels[level].listed_for(record).has(donor)
        == is_in_group(records, record, @groupings()[level], donor)
    }
  } by {
    lists_the_group(@levels[level], records, position)
  }

  :unfilled(Unfilled {
    values: record,
    reason: @why_unfilled(record, uses_left, distance, is_valid),
  })
}

// Only the used-up donors are tried, since the search has rejected all the others. None of them can
// be chosen, so a NaN distance doesn't fail the call. It only means that the donor wouldn't do.
fn Pool.why_unfilled(
  self,
  record: [Value?],
  uses_left: [Size],
  distance: pure fn([Value?], [Value]) -> F64?,
  is_valid: pure fn([Value]) -> Bool,
) -> Reason {
  claim (result is :no_donors) == every groups in @levels { groups.listed_for(record).size == 0 }
  claim (result is :used_up) == any groups in @levels {
    any donor in groups.listed_for(record) {
      uses_left.get(donor) == some(0) and @would_lend(record, donor, distance, is_valid)
    }
  }

  var reason = Reason.no_donors
  for groups in @levels {
    for donor in groups.donors_for(record) {
      reason = :all_rejected
      if uses_left[donor] > 0 { continue }
      measured = distance(record, @values_of(donor)) else continue
      if not measured.is_nan() and @passes(record, donor, is_valid) { return :used_up }
    }
  }

  reason
}

fn Pool.candidates(
  self,
  position: Size,
  record: [Value?],
  group: [Size],
  uses_left: [Size],
  distance: pure fn([Value?], [Value]) -> F64?,
) -> List<Candidate> fails Problem {
  proved require is_rising(group)
  claim succeeds or fails :nan_distance(_, _)
  claim if fails :nan_distance(at, donor) {
    at == position and group.has(donor) and @is_left_at_nan(record, donor, uses_left, distance)
  }

  claim if succeeds {
    every donor in group { not @is_left_at_nan(record, donor, uses_left, distance) }
  }

  claim if succeeds { are_in_order(result) }
  claim if succeeds {
    every candidate in result {
      group.has(candidate.donor)
        and candidate.donor < uses_left.size
        and uses_left[candidate.donor] > 0
        and @donors.get(candidate.donor) is some(some(values))
        and distance(record, values) == some(candidate.distance)
    }
  }

  claim if succeeds {
    every donor in group {
      if uses_left.get(donor) != some(0)
          and @donors.get(donor) is some(some(values))
          and distance(record, values) is not none {
        any candidate in result { candidate.donor == donor }
      }
    }
  }

  var candidates = List<Candidate>()
  for donor in group {
    if uses_left[donor] == 0 { continue }
    measured = @measure(position, record, donor, distance) else continue
    candidates.push(Candidate { donor, distance: measured })
  }

  candidates
}

fn Pool.measure(
  self,
  position: Size,
  record: [Value?],
  donor: Size,
  distance: pure fn([Value?], [Value]) -> F64?,
) -> F64? fails Problem {
  measured = try distance(record, @values_of(donor))

  // NaN is neither nearer nor farther than anything, so any choice would be arbitrary.
  if measured.is_nan() { fail :nan_distance(position, donor) }
  measured
}

// A tie goes to the earlier candidate.
fn Pool.nearest_passing(
  self,
  record: [Value?],
  candidates: [Candidate],
  is_valid: pure fn([Value]) -> Bool,
) -> Candidate? {
  proved require every candidate in candidates { not candidate.distance.is_nan() }
  proved require are_in_order(candidates)
  claim @is_nearest(result, record, candidates, is_valid)

  // The nearest of all usually passes. Trying it first saves building and checking a filled record
  // for each candidate that's merely the nearest so far, which in sorted data is half of them.
  nearest = try candidates.min_by(candidate => candidate.distance)
  if @passes(record, nearest.donor, is_valid) { return nearest }

  var best: Candidate? = none
  for candidate in candidates {
    if best is some(held) and held.distance <= candidate.distance { continue }
    if @passes(record, candidate.donor, is_valid) { best = candidate }
  }

  best
}

fn Pool.passes(self, record: [Value?], donor: Size, is_valid: pure fn([Value]) -> Bool) -> Bool {
  claim result == @would_pass(record, donor, is_valid)

  is_valid(merged(record, @values_of(donor)))
}

fn merged(record: [Value?], donor: [Value]) -> List<Value> {
  claim identical(result, as_filled(record, donor))

  List.filled_by(record.size, field => record[field] else donor[field])
}
