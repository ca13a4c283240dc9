// Following the caller's choices of donors, which come before any search.

part of hotdeck

// Fill this record from this donor. Both are positions among the records.
pub data Choice { record: Size, donor: Size }

// Why a choice can't be followed. If several are true, the first of them here is given.
pub type Objection =
  | no_such_record
  | no_such_donor
  | no_gaps
  | already_chosen
  | donor_has_gaps
  | not_in_groups
  | ruled_out
  | nan_distance
  | fails_check
  | over_limit

Objection is Shown {
  fn text(self) -> Text {
    match self {
      :no_such_record => "the record doesn't exist"
      :no_such_donor => "the donor doesn't exist"
      :no_gaps => "the record has no gaps"
      :already_chosen => "an earlier choice names the same record"
      :donor_has_gaps => "the donor has gaps of its own"
      :not_in_groups => "the donor is in none of the record's groups"
      :ruled_out => "the distance rules the donor out"
      :nan_distance => "the distance between them is NaN"
      :fails_check => "the filled record wouldn't pass the check"
      :over_limit => "the choices would take the donor over its reuse limit"
    }
  }
}

// Returns the pick for each record that has a choice, and spends a use of its donor.
fn Pool.follow_choices(
  self,
  records: [List<Value?>],
  choices: [Choice],
  reuse_limit: ProofOnly<ReuseLimit>,
  edit uses_left: List<Size>,
  distance: pure fn([Value?], [Value]) -> F64?,
  is_valid: pure fn([Value]) -> Bool,
) -> List<Pick?> fails Problem {
  require @donors.size == records.size and uses_left.size == records.size
  require records.all(record => record.size == @width)
  proved require @holds(records) and is_well_formed(records, @groupings(), reuse_limit)
  proved require every donor in 0..records.size {
    uses_left[donor] == reuse_limit.allowance(donor, records.size)
  }

  claim uses_left.size == records.size
  claim if succeeds { result.size == records.size and @are_donors(result) }
  claim succeeds
    == can_follow(records, @groupings(), reuse_limit, choices, choices.size, distance, is_valid)
  claim if fails problem {
    problem.is_first_bad_choice(records, @groupings(), reuse_limit, choices, distance, is_valid)
  }

  claim if succeeds {
    are_picks_of(result, choices) and @are_sound_picks(records, result, distance, is_valid)
  }

  claim if succeeds {
    every donor in 0..records.size {
      uses_left[donor] + times_picked(result, donor) == (old uses_left)[donor]
        and times_picked(result, donor) == times_chosen(choices, donor)
    }
  }

  claim if succeeds {
    every at in 0..=records.size {
      every donor in 0..records.size {
        times_reserved(choices, at, donor) == times_picked(result[at..], donor)
      }
    }
  }

  var picks: List<Pick?> = List.filled(records.size, none)
  for count, choice in choices {
    invariant picks.size == records.size and uses_left.size == records.size and @are_donors(picks)
    invariant can_follow(records, @groupings(), reuse_limit, choices, count, distance, is_valid)
    invariant are_picks_of(picks, choices[..count]) and have_distinct_records(choices[..count])
    invariant @are_sound_picks(records, picks, distance, is_valid)
    invariant every donor in 0..records.size {
      uses_left[donor] + times_picked(picks, donor) == (old uses_left)[donor]
        and times_picked(picks, donor) == times_chosen(choices[..count], donor)
    }

    pick = @pick_for(records, choice, picks, uses_left, distance, is_valid) catch objection {
      fail :bad_choice(choice.record, choice.donor, objection)
    }

    picks[choice.record] = pick
    uses_left[pick.donor] -= 1
  }

  prove every at in 0..=records.size {
    every donor in 0..records.size {
      times_reserved(choices, at, donor) == times_picked(picks[at..], donor)
    }
  } by {
    counts_reserved(picks, choices, at, donor)
  }

  picks
}

// A choice overrides only which donor is best. It still has to be one that the search could use.
fn Pool.pick_for(
  self,
  records: [List<Value?>],
  choice: Choice,
  picks: [Pick?],
  uses_left: [Size],
  distance: pure fn([Value?], [Value]) -> F64?,
  is_valid: pure fn([Value]) -> Bool,
) -> Pick fails Objection {
  require @donors.size == records.size and picks.size == records.size
  require uses_left.size == records.size and records.all(record => record.size == @width)
  proved require @holds(records) and are_sound(records)
  claim if succeeds {
    choice.record < records.size
      and is_donor(@donors, result.donor, @width)
      and uses_left[result.donor] > 0
  }

  claim if succeeds {
    result.donor == choice.donor
      and picks[choice.record] is none
      and @is_sound_pick(records, choice.record, result, distance, is_valid)
  }

  donor = choice.donor
  record = records.get(choice.record) else fail :no_such_record
  if donor >= records.size { fail :no_such_donor }
  if @donors[choice.record] is not none { fail :no_gaps }
  if picks[choice.record] is not none { fail :already_chosen }
  if not is_donor(@donors, donor, @width) { fail :donor_has_gaps }
  level = @levels.find_where(groups => groups.are_together(record, records[donor]))
    else fail :not_in_groups
  measured = distance(record, @values_of(donor)) else fail :ruled_out
  if measured.is_nan() { fail :nan_distance }
  if not @passes(record, donor, is_valid) { fail :fails_check }
  if uses_left[donor] == 0 { fail :over_limit }
  Pick { donor, level, distance: measured }
}
