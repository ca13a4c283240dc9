// Fills the gaps in records with values from similar complete records, which are called donors.
// Statisticians know this as nearest-neighbor hot-deck imputation.
//
// In all of the parts, `at` is a record's position, `donor` is a donor's, and `level` is a
// grouping's. "Chosen" always means chosen by the caller.

pub module

must not panic

part choices, drafts, first_come, groups, input, outcomes, pool
part chains, floors, leads, search, sharing
part chain_lemmas, lemmas, most_filled, rules, sharing_lemmas

import random

// What a field holds. A record is a list of optional values, in which none is a gap, but empty
// text isn't. Records and fields are both known by their positions, counted from 0.
pub type Value = text(Text) | number(F64)

Value is Shown {
  fn text(self) -> Text {
    match self {
      :text(text) => text
      :number(number) => "{number}"
    }
  }
}

// How many records a donor may fill, over all the groupings together. `per_record` has a limit for
// each record, of which only the complete records' matter.
pub type ReuseLimit = unlimited | at_most(Size) | per_record(List<Size>)

// How the donors are given out. `fair` draws among tied donors. With the same seed and records, a
// draw depends only on which record is drawing and which donors are tied.
pub type Sharing = first_come | fair(seed: Int)

// What became of one record.
pub type Outcome = complete(List<Value>) | filled(Filled) | unfilled(Unfilled)

pub data Filled {
  values: List<Value>,
  is_borrowed: List<Bool>,  // For each field, whether its value came from the donor.
  donor: Size,              // The donor's position among the records.
  level: Size,              // The position in `groupings` of the one that gave the donor.
  distance: F64,
}

// A record whose gaps weren't filled, just as it was given.
pub data Unfilled { values: List<Value?>, reason: Reason }

pub type Reason = no_donors | all_rejected | used_up

Reason is Shown {
  fn text(self) -> Text {
    match self {
      :no_donors => "none of its groups has a complete record"
      :all_rejected => "the distance or the check rejects every donor in its groups"
      :used_up => "every donor that would do has reached its reuse limit"
    }
  }
}

// Returns an outcome for each record, in the same order. By default they're served in that order
// too, so an earlier record gets a donor that a later one also wants.
//
// `distance` is given a record that has gaps, and a donor. It returns none to rule that donor out.
// An infinite distance doesn't. A NaN fails the call if that donor has uses left and a record's
// turn reaches its group.
// `is_valid` is given the record as a donor would fill it, and has to pass it.
//
// Each of `groupings` lists the fields that a donor must share with the record. They're tried in
// order, until one has a donor that will do. A grouping with no fields takes in every donor.
//
// With `sharing: :fair(seed)`, every record has a turn at one grouping before any tries the next.
// Of equally near donors, the one that fills the fewest records wins, or else one is drawn. Filled
// records are then moved to other donors, wherever that lets one more be filled.
//
// Each of `choices` names the donor for a record. They're applied first, count against the limits
// and are never moved. The call fails at the first one that can't be followed.
pub fn fill(
  records: [List<Value?>],
  distance: pure fn([Value?], [Value]) -> F64?,
  is_valid: pure fn([Value]) -> Bool,
  groupings: [List<Size>] = [[]],
  reuse_limit: ReuseLimit = :unlimited,
  sharing: Sharing = :first_come,
  choices: [Choice] = [],
) -> List<Outcome> fails Problem {
  // ## With sharing or without

  claim terminates

  // Observed values never change, and one record that was given complete fills all of the gaps.
  claim if succeeds {
    result.size == records.size
      and every at in 0..records.size { is_faithful(records, records[at], result[at]) }
  }

  // Every filled record passes the check.
  claim if succeeds {
    every outcome in result {
      if outcome is :filled(filled) { is_valid(filled.values) }
    }
  }

  // No donor exceeds its limit.
  claim if succeeds {
    every donor in 0..records.size { reuse_limit.allows(donor, times_used(result, donor)) }
  }

  // A filled record's donor is in its group at the level given, and at the distance given.
  claim if succeeds {
    every at in 0..records.size {
      is_as_reported(records, groupings, records[at], result[at], distance, is_valid)
    }
  }

  // A chosen record is filled from its chosen donor, at the first grouping that they share.
  claim if succeeds {
    every choice in choices {
      choice.record < result.size
        and result[choice.record].is_from(choice.donor)
        and is_at_first_level(records, groupings, records[choice.record], result[choice.record])
    }
  }

  // An unfilled record's reason is true.
  claim if succeeds {
    every at in 0..records.size {
      if result[at] is :unfilled(unfilled) {
        unfilled.reason.is_true_of(records, groupings, records[at], distance, is_valid)
      }
    }
  }

  // Malformed input is refused for a true reason, and then the first choice that can't be followed.
  // The only other failure is a NaN distance.
  claim if not is_well_formed(records, groupings, reuse_limit) {
    fails problem and problem.is_fault_in(records, groupings, reuse_limit)
  } else if can_follow(records, groupings, reuse_limit, choices, choices.size, distance, is_valid) {
    succeeds or fails :nan_distance(_, _)
  } else {
    fails problem
      and problem.is_first_bad_choice(records, groupings, reuse_limit, choices, distance, is_valid)
  }

  // ## First come

  // Unless a record's donor was chosen, none that would do and wasn't used up at its turn is
  // better. The earlier level is better, then the nearer donor, and in a tie the earlier donor.
  claim if sharing is :first_come and succeeds {
    every at in 0..records.size {
      every donor in 0..records.size {
        if not has_choice(choices, at)
            and reuse_limit.allows(donor, times_taken(result[..at], choices, donor) + 1) {
          is_no_better(records, groupings, records[at], donor, result[at], distance, is_valid)
        }
      }
    }
  }

  // A distance that's reported is NaN, and the search had to consider that donor for that record.
  claim if sharing is :first_come and fails :nan_distance(at, donor) {
    is_nan_that_counts(records, groupings, reuse_limit, choices, at, donor, distance, is_valid)
  }

  // And no such distance goes unreported.
  claim if sharing is :first_come and succeeds {
    every at in 0..records.size {
      every donor in 0..records.size {
        if not has_choice(choices, at)
            and reuse_limit.allows(donor, times_taken(result[..at], choices, donor) + 1) {
          hides_no_nan(records, groupings, records[at], donor, result[at], distance)
        }
      }
    }
  }

  // ## Sharing

  // No other way of giving out the donors that keeps the choices fills more records.
  claim if sharing is :fair(_) and succeeds {
    every other: List<Size?> {
      if would_all_do(records, groupings, other, distance, is_valid)
          and keeps_choices(other, choices)
          and (every donor in 0..records.size {
            reuse_limit.allows(donor, times_named(other, donor))
          }) {
        planned_count(other) <= filled_count(result)
      }
    }
  }

  // No donor that would do and still has a use left is better than what a record got,
  // unless that was chosen.
  claim if sharing is :fair(_) and succeeds {
    every at in 0..records.size {
      every donor in 0..records.size {
        if not has_choice(choices, at)
            and reuse_limit.allows(donor, times_used(result, donor) + 1) {
          is_no_nearer(records, groupings, at, donor, result[at], distance, is_valid)
        }
      }
    }
  }

  // And a record's level is the first grouping that it shares with its donor, even if it was moved.
  claim if sharing is :fair(_) and succeeds {
    every at in 0..records.size {
      is_at_first_level(records, groupings, records[at], result[at])
    }
  }

  // A distance that's reported is NaN, and to a donor that the record might have had.
  // That the donor had a use left at that very turn is only tested.
  claim if sharing is :fair(_) and fails :nan_distance(at, donor) {
    is_nan_in_group(records, groupings, at, donor, distance)
      and not has_choice(choices, at)
      and reuse_limit.allows(donor, times_chosen(choices, donor) + 1)
  }

  check_records(records)
  check_groupings(groupings, records)
  check_reuse_limit(reuse_limit, records)
  pool = Pool.new(records, groupings)
  var uses_left = List.filled_by(records.size, at => reuse_limit.allowance(at, records.size))
  chosen = pool.follow_choices(
    records,
    choices,
    proof_only(reuse_limit),
    edit uses_left,
    distance,
    is_valid,
  )

  match sharing {
    :first_come => serve_in_order(
      records,
      pool,
      chosen,
      uses_left,
      proof_only(reuse_limit),
      proof_only(choices),
      distance,
      is_valid,
    )
    :fair(seed) => share_out(records, pool, chosen, uses_left, seed, distance, is_valid)
  }
}

fn ReuseLimit.allowance(self, donor: Size, record_count: Size) -> Size {
  require if self is :per_record(limits) { donor < limits.size } else { true }

  match self {
    :unlimited => record_count  // Each record uses a donor once at most, so this never runs out.
    :at_most(limit) => limit
    :per_record(limits) => limits[donor]
  }
}
