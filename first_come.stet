// Giving the donors out to the records in input order.

part of hotdeck

// `chosen` has the picks of the choices, whose uses are already spent.
fn serve_in_order(
  records: [List<Value?>],
  pool: Pool,
  chosen: [Pick?],
  take uses_left: List<Size>,
  reuse_limit: ProofOnly<ReuseLimit>,
  choices: ProofOnly<List<Choice>>,
  distance: pure fn([Value?], [Value]) -> F64?,
  is_valid: pure fn([Value]) -> Bool,
) -> List<Outcome> fails Problem {
  spec groupings = pool.groupings()

  require pool.donors.size == records.size and uses_left.size == records.size
  require records.all(record => record.size == pool.width)
  require chosen.size == records.size and pool.are_donors(chosen)
  proved require pool.holds(records) and is_well_formed(records, groupings, reuse_limit)
  proved require are_picks_of(chosen, choices)
    and pool.are_sound_picks(records, chosen, distance, is_valid)
  proved require every donor in 0..records.size {
    uses_left[donor] + times_picked(chosen, donor) == reuse_limit.allowance(donor, records.size)
  }

  proved require every at in 0..=records.size {
    every donor in 0..records.size {
      times_reserved(choices, at, donor) == times_picked(chosen[at..], donor)
    }
  }

  claim succeeds or fails :nan_distance(_, _)
  claim if fails :nan_distance(at, donor) {
    is_nan_that_counts(records, groupings, reuse_limit, choices, at, donor, distance, is_valid)
  }

  claim if succeeds {
    result.size == records.size and every at in 0..records.size {
      is_sound_outcome(records, groupings, records[at], result[at], distance, is_valid)
    }
  }

  claim if succeeds {
    every donor in 0..records.size { reuse_limit.allows(donor, times_used(result, donor)) }
  }

  claim if succeeds {
    every at in 0..records.size {
      if chosen[at] is some(pick) { result[at].is_from(pick.donor) }
    }
  }

  claim if succeeds {
    every at in 0..records.size {
      every donor in 0..records.size {
        if chosen[at] is none
            and reuse_limit.allows(donor, times_taken(result[..at], choices, donor) + 1) {
          is_no_better(records, groupings, records[at], donor, result[at], distance, is_valid)
            and hides_no_nan(records, groupings, records[at], donor, result[at], distance)
        }
      }
    }
  }

  var outcomes = List<Outcome>()
  for at in 0..records.size {
    invariant outcomes.size == at and uses_left.size == records.size
    invariant every donor in 0..records.size {
      uses_left[donor] + times_used(outcomes, donor) + times_picked(chosen[at..], donor)
        == reuse_limit.allowance(donor, records.size)
    }

    invariant every i in 0..at {
      is_sound_outcome(records, groupings, records[i], outcomes[i], distance, is_valid)
    }

    // Each record is judged by the donors that were left at its turn, which later turns don't
    // change.
    invariant every i in 0..at {
      every donor in 0..records.size {
        if chosen[i] is none
            and reuse_limit.allows(donor, times_taken(outcomes[..i], choices, donor) + 1) {
          is_no_better(records, groupings, records[i], donor, outcomes[i], distance, is_valid)
            and hides_no_nan(records, groupings, records[i], donor, outcomes[i], distance)
        }
      }
    }

    var held = chosen[at]
    if held is none and pool.donors[at] is none {
      proof nan_met_counts(
        records, groupings, reuse_limit, choices, outcomes, uses_left, distance, is_valid,
      )
      held = pool.first_come_pick(records, at, uses_left, distance, is_valid)
      if held is some(pick) { uses_left[pick.donor] -= 1 }
    }

    outcomes.push(pool.outcome_for(records, at, held, uses_left, distance, is_valid))
  }

  outcomes
}

// A record's turn. It gets the nearest donor that would do and has a use left, from the first of
// its groups that has one.
fn Pool.first_come_pick(
  self,
  records: [List<Value?>],
  at: Size,
  uses_left: [Size],
  distance: pure fn([Value?], [Value]) -> F64?,
  is_valid: pure fn([Value]) -> Bool,
) -> Pick? fails Problem {
  require at < records.size and records[at].size == @width
  require uses_left.size == records.size and @donors.size == records.size
  proved require @holds(records) and are_sound(records) and has_gap(records[at])
  claim if succeeds and result is some(pick) {
    is_donor(@donors, pick.donor, @width) and uses_left[pick.donor] > 0
  }

  claim succeeds or fails :nan_distance(_, _)
  claim if fails :nan_distance(reported, donor) {
    reported == at and meets_nan(records, @groupings(), at, donor, uses_left, distance, is_valid)
  }

  claim if succeeds {
    if result is some(pick) {
      @is_sound_pick(records, at, pick, distance, is_valid)
    } else {
      @has_none_left(records, uses_left, at, @levels.size, distance, is_valid)
    }
  }

  claim if succeeds {
    every donor in 0..records.size {
      if uses_left[donor] > 0 {
        is_not_overlooked(records, @groupings(), records[at], donor, result, distance, is_valid)
      }
    }
  }

  record = records[at]
  for level, groups in @levels {
    invariant every earlier in 0..level {
      every donor in 0..records.size {
        if uses_left[donor] > 0 and is_in_group(records, record, @groupings()[earlier], donor) {
          offer(record, records[donor], distance, is_valid) is none
            and not is_nan_away(record, records[donor], distance)
        }
      }
    }

    proof lists_the_group(groups, records, at)
    candidates = @candidates(at, record, groups.donors_for(record), uses_left, distance)
    prove every donor in 0..records.size {
      if uses_left[donor] > 0
          and is_in_group(records, record, groups.fields, donor)
          and offer(record, records[donor], distance, is_valid) is some(offered) {
        @would_pass(record, donor, is_valid) and any candidate in candidates {
          candidate.donor == donor and candidate.distance == offered
        }
      }
    }

    if @nearest_passing(record, candidates, is_valid) is some(best) { return best.picked_at(level) }
  }

  none
}
