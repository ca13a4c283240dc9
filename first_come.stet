// Giving the donors out to the records in input order.

part of hotdeck

// `chosen` has the picks of the choices, whose uses are already spent.
fn serve_in_order(
  records: [List<Value?>],
  pool: Pool,
  chosen: [Pick?],
  take uses_left: List<Size>,
  reuse_limit: ProofOnly<ReuseLimit>,
  choices: ProofOnly<List<Choice>>,
  distance: pure fn([Value?], [Value]) -> F64?,
  is_valid: pure fn([Value]) -> Bool,
) -> List<Outcome> fails Problem {
  spec groupings = pool.groupings()

  require pool.donors.size == records.size and uses_left.size == records.size
  require records.all(record => record.size == pool.width)
  require chosen.size == records.size and pool.are_donors(chosen)
  proved require pool.holds(records) and is_well_formed(records, groupings, reuse_limit)
  proved require are_picks_of(chosen, choices)
    and pool.are_sound_picks(records, chosen, distance, is_valid)
  proved require every donor in 0..records.size {
    uses_left[donor] + times_picked(chosen, donor) == reuse_limit.allowance(donor, records.size)
  }

  proved require every at in 0..=records.size {
    every donor in 0..records.size {
      times_reserved(choices, at, donor) == times_picked(chosen[at..], donor)
    }
  }

  claim succeeds or fails :nan_distance(_, _)
  claim if fails :nan_distance(at, donor) {
    is_nan_that_counts(records, groupings, reuse_limit, choices, at, donor, distance, is_valid)
  }

  claim if succeeds {
    result.size == records.size and every at in 0..records.size {
      is_true_outcome(records, groupings, records[at], result[at], distance, is_valid)
    }
  }

  claim if succeeds {
    every donor in 0..records.size { reuse_limit.allows(donor, times_used(result, donor)) }
  }

  claim if succeeds {
    every at in 0..records.size {
      if chosen[at] is some(pick) {
        result[at].is_from(pick.donor)
          and is_at_first_level(records, groupings, records[at], result[at])
      }
    }
  }

  claim if succeeds {
    every at in 0..records.size {
      every donor in 0..records.size {
        if chosen[at] is none
            and reuse_limit.allows(donor, times_taken(result[..at], choices, donor) + 1) {
          is_no_better(records, groupings, records[at], donor, result[at], distance, is_valid)
            and hides_no_nan(records, groupings, records[at], donor, result[at], distance)
        }
      }
    }
  }

  var outcomes = List<Outcome>()
  for at in 0..records.size {
    invariant outcomes.size == at and uses_left.size == records.size
    invariant every donor in 0..records.size {
      uses_left[donor] + times_used(outcomes, donor) + times_picked(chosen[at..], donor)
        == reuse_limit.allowance(donor, records.size)
    }

    invariant every i in 0..at {
      if chosen[i] is some(pick) {
        outcomes[i].is_from(pick.donor)
          and is_at_first_level(records, groupings, records[i], outcomes[i])
      }
    }

    invariant every i in 0..at {
      is_true_outcome(records, groupings, records[i], outcomes[i], distance, is_valid)
    }

    // Each record is judged by the donors that were left at its turn, which later turns don't
    // change.
    invariant every i in 0..at {
      every donor in 0..records.size {
        if chosen[i] is none
            and reuse_limit.allows(donor, times_taken(outcomes[..i], choices, donor) + 1) {
          is_no_better(records, groupings, records[i], donor, outcomes[i], distance, is_valid)
            and hides_no_nan(records, groupings, records[i], donor, outcomes[i], distance)
        }
      }
    }

    if chosen[at] is some(pick) {
      outcome = Outcome.filled(pool.filled_from(records[at], pick))
      prove is_sound_outcome(records, groupings, records[at], outcome, distance, is_valid)
      outcomes.push(outcome)
      continue
    }

    proof nan_met_counts(
      records, groupings, reuse_limit, choices, outcomes, uses_left, distance, is_valid,
    )
    outcome = pool.outcome_for(records, at, uses_left, distance, is_valid)
    if outcome is :filled(filled) { uses_left[filled.donor] -= 1 }
    outcomes.push(outcome)
  }

  outcomes
}
