// The terms in which `fill` makes its claims. None of this is compiled.

part of hotdeck

// ## Records, and well-formed input

pub spec fn has_gap(record: [Value?]) -> Bool {
  any value in record { value is none }
}

pub spec fn has_nan(record: [Value?]) -> Bool {
  any value in record { value is some(:number(number)) and number.is_nan() }
}

// The record has no gap, and these are its values.
pub spec fn is_complete_as(record: [Value?], values: [Value]) -> Bool {
  values.size == record.size
    and every field in 0..record.size { identical(record[field], some(values[field])) }
}

// A complete record's values. The 0 is only there to give this an answer for every record.
pub spec fn values_in(record: [Value?]) -> List<Value> {
  claim result.size == record.size

  record.map(value => value else Value.number(0))
}

pub spec fn as_filled(record: [Value?], donor: [Value]) -> List<Value> {
  claim result.size == record.size

  range_list(0, record.size).map(field => {
    if record.get(field) is some(some(value)) {
      value
    } else {
      donor.get(field) else Value.number(0)
    }
  })
}

pub spec fn are_sound(records: [List<Value?>]) -> Bool {
  every record in records { record.size == records[0].size and not has_nan(record) }
}

pub spec fn have_fields(records: [List<Value?>], groupings: [List<Size>]) -> Bool {
  records.size == 0 or every fields in groupings {
    every field in fields { field < records[0].size }
  }
}

pub spec fn is_well_formed(
  records: [List<Value?>],
  groupings: [List<Size>],
  reuse_limit: ReuseLimit,
) -> Bool {
  are_sound(records)
    and groupings.size > 0
    and have_fields(records, groupings)
    and if reuse_limit is :per_record(limits) { limits.size == records.size } else { true }
}

// What the problem says is wrong with the input really is. A NaN distance is no fault of the input,
// and a choice is judged by `is_first_bad_choice`.
pub spec fn Problem.is_fault_in(
  self,
  records: [List<Value?>],
  groupings: [List<Size>],
  reuse_limit: ReuseLimit,
) -> Bool {
  match self {
    :wrong_size(at, size, expected) => at < records.size
      and size == records[at].size
      and expected == records[0].size
      and size != expected
    :nan_value(at, field) =>
      at < records.size and records[at].get(field) is some(some(:number(n))) and n.is_nan()
    :no_groupings => groupings.size == 0
    :unknown_field(level, field) => level < groupings.size
      and groupings[level].has(field)
      and every record in records { field >= record.size }
    :wrong_limit_count(count, expected) => reuse_limit is :per_record(limits)
      and count == limits.size
      and expected == records.size
      and count != expected
    :nan_distance(_, _) | :bad_choice(_, _, _) => false
  }
}

// ## Which donors would do

// The donor is a complete record that has the same value as this one in each of the fields.
pub spec fn is_in_group(
  records: [List<Value?>],
  record: [Value?],
  fields: [Size],
  donor: Int,
) -> Bool {
  0 <= donor < records.size
    and not has_gap(records[donor])
    and every field in fields { record.get(field) == records[donor].get(field) }
}

pub spec fn is_in_any_group(
  records: [List<Value?>],
  groupings: [List<Size>],
  record: [Value?],
  donor: Int,
) -> Bool {
  any level in 0..groupings.size { is_in_group(records, record, groupings[level], donor) }
}

// The distance to a complete record, or none if the distance or the check rejects it as a donor.
pub spec fn offer(
  record: [Value?],
  donor: [Value?],
  distance: pure fn([Value?], [Value]) -> F64?,
  is_valid: pure fn([Value]) -> Bool,
) -> F64? {
  values = values_in(donor)
  if is_valid(as_filled(record, values)) { distance(record, values) } else { none }
}

// The distance at which the donor could fill the record from this grouping, if its limit allowed.
pub spec fn offer_at(
  records: [List<Value?>],
  groupings: [List<Size>],
  at: Int,
  level: Int,
  donor: Int,
  distance: pure fn([Value?], [Value]) -> F64?,
  is_valid: pure fn([Value]) -> Bool,
) -> F64? {
  opaque

  if not (0 <= at < records.size and 0 <= level < groupings.size) { return none }
  record = records[at]
  if not has_gap(record) or not is_in_group(records, record, groupings[level], donor) {
    return none
  }

  offered = offer(record, records[donor], distance, is_valid) else return none
  if offered.is_nan() { none } else { offered }
}

// The donor could fill the record, if its limit allowed.
pub spec fn would_do(
  records: [List<Value?>],
  groupings: [List<Size>],
  record: [Value?],
  donor: Int,
  distance: pure fn([Value?], [Value]) -> F64?,
  is_valid: pure fn([Value]) -> Bool,
) -> Bool {
  is_in_any_group(records, groupings, record, donor)
    and offer(record, records[donor], distance, is_valid) is some(offered)
    and not offered.is_nan()
}

// ## Each outcome by itself

// The observed values are kept and unmarked, and every gap has the donor's value and is marked.
pub spec fn is_filled_from(record: [Value?], donor: [Value?], filled: Filled) -> Bool {
  filled.values.size == record.size
    and filled.is_borrowed.size == record.size
    and donor.size == record.size
    and every field in 0..record.size {
      if record[field] is none {
        filled.is_borrowed[field] and identical(donor[field], some(filled.values[field]))
      } else {
        not filled.is_borrowed[field] and identical(record[field], some(filled.values[field]))
      }
    }
}

// The outcome holds the record as it was given, apart from gaps that one complete record filled.
pub spec fn is_faithful(records: [List<Value?>], record: [Value?], outcome: Outcome) -> Bool {
  match outcome {
    :complete(values) => is_complete_as(record, values)
    :unfilled(unfilled) => has_gap(record) and identical(unfilled.values, record)
    :filled(filled) => has_gap(record)
      and filled.donor < records.size
      and not has_gap(records[filled.donor])
      and is_filled_from(record, records[filled.donor], filled)
  }
}

pub spec fn is_as_reported(
  records: [List<Value?>],
  groupings: [List<Size>],
  record: [Value?],
  outcome: Outcome,
  distance: pure fn([Value?], [Value]) -> F64?,
  is_valid: pure fn([Value]) -> Bool,
) -> Bool {
  :filled(filled) = outcome else return true
  filled.level < groupings.size
    and is_in_group(records, record, groupings[filled.level], filled.donor)
    and offer(record, records[filled.donor], distance, is_valid) == some(filled.distance)
}

pub spec fn is_at_first_level(
  records: [List<Value?>],
  groupings: [List<Size>],
  record: [Value?],
  outcome: Outcome,
) -> Bool {
  :filled(filled) = outcome else return true
  every level, fields in groupings {
    if is_in_group(records, record, fields, filled.donor) { filled.level <= level }
  }
}

pub spec fn Outcome.is_from(self, donor: Int) -> Bool {
  self is :filled(filled) and filled.donor == donor
}

// Only one of the reasons can be true of a record. That the donors which would do really are used
// up is left to `is_no_better`.
pub spec fn Reason.is_true_of(
  self,
  records: [List<Value?>],
  groupings: [List<Size>],
  record: [Value?],
  distance: pure fn([Value?], [Value]) -> F64?,
  is_valid: pure fn([Value]) -> Bool,
) -> Bool {
  has_donors = any donor in 0..records.size { is_in_any_group(records, groupings, record, donor) }
  one_would_do = any donor in 0..records.size {
    would_do(records, groupings, record, donor, distance, is_valid)
  }

  match self {
    :no_donors => not has_donors
    :all_rejected => has_donors and not one_would_do
    :used_up => one_would_do
  }
}

// ## A donor's uses

pub spec fn ReuseLimit.allows(self, donor: Int, times: Int) -> Bool {
  match self {
    :unlimited => true
    :at_most(limit) => times <= limit
    :per_record(limits) => 0 <= donor < limits.size and times <= limits[donor]
  }
}

pub spec fn times_used(outcomes: [Outcome], donor: Int) -> Int {
  outcomes.count(outcome => outcome is :filled(filled) and filled.donor == donor)
}

pub spec fn times_chosen(choices: [Choice], donor: Int) -> Int {
  choices.count(choice => choice.donor == donor)
}

// How often the donor is chosen for the records from `start` on.
pub spec fn times_reserved(choices: [Choice], start: Int, donor: Int) -> Int {
  choices.count(choice => choice.donor == donor and choice.record >= start)
}

// The donor's uses that are gone by a record's turn: to earlier records, or chosen for the rest.
pub spec fn times_taken(earlier: [Outcome], choices: [Choice], donor: Int) -> Int {
  times_used(earlier, donor) + times_reserved(choices, earlier.size, donor)
}

// ## Choices

pub spec fn has_choice(choices: [Choice], at: Int) -> Bool {
  any choice in choices { choice.record == at }
}

// The record has a gap and no earlier choice, and the donor would do and has a use left.
pub spec fn Choice.can_be_followed(
  self,
  records: [List<Value?>],
  groupings: [List<Size>],
  reuse_limit: ReuseLimit,
  earlier: [Choice],
  distance: pure fn([Value?], [Value]) -> F64?,
  is_valid: pure fn([Value]) -> Bool,
) -> Bool {
  opaque

  @record < records.size
    and has_gap(records[@record])
    and not has_choice(earlier, @record)
    and would_do(records, groupings, records[@record], @donor, distance, is_valid)
    and reuse_limit.allows(@donor, times_chosen(earlier, @donor) + 1)
}

// The first `count` choices can all be followed.
pub spec fn can_follow(
  records: [List<Value?>],
  groupings: [List<Size>],
  reuse_limit: ReuseLimit,
  choices: [Choice],
  count: Int,
  distance: pure fn([Value?], [Value]) -> F64?,
  is_valid: pure fn([Value]) -> Bool,
) -> Bool {
  count <= choices.size and every i in 0..count {
    choices[i].can_be_followed(records, groupings, reuse_limit, choices[..i], distance, is_valid)
  }
}

pub spec fn Objection.is_true_of(
  self,
  records: [List<Value?>],
  groupings: [List<Size>],
  reuse_limit: ReuseLimit,
  earlier: [Choice],
  choice: Choice,
  distance: pure fn([Value?], [Value]) -> F64?,
  is_valid: pure fn([Value]) -> Bool,
) -> Bool {
  opaque

  record = records.get(choice.record) else return self is :no_such_record
  donor = records.get(choice.donor) else return self is :no_such_donor
  match self {
    :no_such_record | :no_such_donor => false
    :no_gaps => not has_gap(record)
    :already_chosen => has_choice(earlier, choice.record)
    :donor_has_gaps => has_gap(donor)
    :not_in_groups => not is_in_any_group(records, groupings, record, choice.donor)
    :ruled_out => distance(record, values_in(donor)) is none
    :nan_distance => is_nan_away(record, donor, distance)
    :fails_check => not is_valid(as_filled(record, values_in(donor)))
    :over_limit => not reuse_limit.allows(choice.donor, times_chosen(earlier, choice.donor) + 1)
  }
}

// The problem names the first choice that can't be followed, and its objection is true.
pub spec fn Problem.is_first_bad_choice(
  self,
  records: [List<Value?>],
  groupings: [List<Size>],
  reuse_limit: ReuseLimit,
  choices: [Choice],
  distance: pure fn([Value?], [Value]) -> F64?,
  is_valid: pure fn([Value]) -> Bool,
) -> Bool {
  :bad_choice(record, donor, objection) = self else return false
  any i in 0..choices.size {
    choices[i].record == record
      and choices[i].donor == donor
      and can_follow(records, groupings, reuse_limit, choices, i, distance, is_valid)
      and not choices[i].can_be_followed(
        records,
        groupings,
        reuse_limit,
        choices[..i],
        distance,
        is_valid,
      )
      and objection.is_true_of(
        records,
        groupings,
        reuse_limit,
        choices[..i],
        choices[i],
        distance,
        is_valid,
      )
  }
}

// ## First come

// The record was filled from an earlier level, or from this one by a nearer donor, or by one that's
// equally near and no later among the records.
pub spec fn Outcome.is_as_good_as(self, level: Int, distance: F64, donor: Int) -> Bool {
  :filled(filled) = self else return false
  if filled.level != level { return filled.level < level }
  filled.distance < distance or (filled.distance == distance and filled.donor <= donor)
}

// If the donor would do at some level, the outcome is at least as good, and so isn't unfilled.
pub spec fn is_no_better(
  records: [List<Value?>],
  groupings: [List<Size>],
  record: [Value?],
  donor: Int,
  outcome: Outcome,
  distance: pure fn([Value?], [Value]) -> F64?,
  is_valid: pure fn([Value]) -> Bool,
) -> Bool {
  if not has_gap(record) { return true }
  every level in 0..groupings.size {
    if is_in_group(records, record, groupings[level], donor)
        and offer(record, records[donor], distance, is_valid) is some(offered) {
      outcome.is_as_good_as(level, offered, donor)
    }
  }
}

// These could be the first records' outcomes: each has its chosen donor, or else the best one that
// was left for it.
pub spec fn are_served_in_turn(
  records: [List<Value?>],
  groupings: [List<Size>],
  reuse_limit: ReuseLimit,
  choices: [Choice],
  earlier: [Outcome],
  distance: pure fn([Value?], [Value]) -> F64?,
  is_valid: pure fn([Value]) -> Bool,
) -> Bool {
  earlier.size <= records.size
    and (every donor in 0..records.size {
      reuse_limit.allows(donor, times_taken(earlier, choices, donor))
    })
    and (every choice in choices {
      if choice.record < earlier.size { earlier[choice.record].is_from(choice.donor) }
    })
    and every at in 0..earlier.size {
      is_faithful(records, records[at], earlier[at])
        and is_as_reported(records, groupings, records[at], earlier[at], distance, is_valid)
        and every donor in 0..records.size {
          if not has_choice(choices, at)
              and reuse_limit.allows(donor, times_taken(earlier[..at], choices, donor) + 1) {
            is_no_better(records, groupings, records[at], donor, earlier[at], distance, is_valid)
          }
        }
    }
}

// ## Sharing

// The record was filled from an earlier level, or from this one by a donor that's no farther.
pub spec fn Outcome.is_as_near_as(self, level: Int, distance: F64) -> Bool {
  :filled(filled) = self else return false
  filled.level < level or (filled.level == level and filled.distance <= distance)
}

// Like `is_no_better`, but a tie may go either way, and a donor at a NaN distance wouldn't do.
pub spec fn is_no_nearer(
  records: [List<Value?>],
  groupings: [List<Size>],
  at: Int,
  donor: Int,
  outcome: Outcome,
  distance: pure fn([Value?], [Value]) -> F64?,
  is_valid: pure fn([Value]) -> Bool,
) -> Bool {
  every level in 0..groupings.size {
    if offer_at(records, groupings, at, level, donor, distance, is_valid) is some(offered) {
      outcome.is_as_near_as(level, offered)
    }
  }
}

// `plan` has a donor or none for each record, and each donor could fill its record.
pub spec fn would_all_do(
  records: [List<Value?>],
  groupings: [List<Size>],
  plan: [Size?],
  distance: pure fn([Value?], [Value]) -> F64?,
  is_valid: pure fn([Value]) -> Bool,
) -> Bool {
  plan.size == records.size and every at in 0..records.size {
    if plan[at] is some(donor) {
      has_gap(records[at]) and would_do(records, groupings, records[at], donor, distance, is_valid)
    }
  }
}

pub spec fn keeps_choices(plan: [Size?], choices: [Choice]) -> Bool {
  every choice in choices {
    choice.record < plan.size and plan[choice.record] == some(choice.donor)
  }
}

pub spec fn times_named(plan: [Size?], donor: Int) -> Int {
  plan.count(given => given is some(named) and named == donor)
}

pub spec fn planned_count(plan: [Size?]) -> Int { plan.count(given => given is not none) }

pub spec fn filled_count(outcomes: [Outcome]) -> Int {
  outcomes.count(outcome => outcome is :filled(_))
}

// ## NaN distances

pub spec fn is_nan_away(
  record: [Value?],
  donor: [Value?],
  distance: pure fn([Value?], [Value]) -> F64?,
) -> Bool {
  distance(record, values_in(donor)) is some(measured) and measured.is_nan()
}

pub spec fn is_nan_in_group(
  records: [List<Value?>],
  groupings: [List<Size>],
  at: Size,
  donor: Size,
  distance: pure fn([Value?], [Value]) -> F64?,
) -> Bool {
  at < records.size
    and has_gap(records[at])
    and is_in_any_group(records, groupings, records[at], donor)
    and is_nan_away(records[at], records[donor], distance)
}

// The search for this record's donor got as far as this level.
pub spec fn Outcome.reached(self, level: Int) -> Bool {
  match self {
    :complete(_) => false
    :filled(filled) => level <= filled.level
    :unfilled(_) => true
  }
}

// If the donor is in a group that the search reached, the distance to it isn't NaN.
pub spec fn hides_no_nan(
  records: [List<Value?>],
  groupings: [List<Size>],
  record: [Value?],
  donor: Int,
  outcome: Outcome,
  distance: pure fn([Value?], [Value]) -> F64?,
) -> Bool {
  every level in 0..groupings.size {
    if outcome.reached(level) and is_in_group(records, record, groupings[level], donor) {
      not is_nan_away(record, records[donor], distance)
    }
  }
}

// After the earlier outcomes, the donor has uses left, and is in one of the record's groups. None
// of the groups before that one has a donor left that would do.
pub spec fn is_considered(
  records: [List<Value?>],
  groupings: [List<Size>],
  reuse_limit: ReuseLimit,
  choices: [Choice],
  earlier: [Outcome],
  record: [Value?],
  donor: Int,
  distance: pure fn([Value?], [Value]) -> F64?,
  is_valid: pure fn([Value]) -> Bool,
) -> Bool {
  reuse_limit.allows(donor, times_taken(earlier, choices, donor) + 1)
    and any level in 0..groupings.size {
      is_in_group(records, record, groupings[level], donor) and every tried in 0..level {
        every other in 0..records.size {
          if reuse_limit.allows(other, times_taken(earlier, choices, other) + 1)
              and is_in_group(records, record, groupings[tried], other) {
            offer(record, records[other], distance, is_valid) is none
          }
        }
      }
    }
}

// A call that fails has no outcomes, so `earlier` stands for those that it had by then.
pub spec fn is_nan_that_counts(
  records: [List<Value?>],
  groupings: [List<Size>],
  reuse_limit: ReuseLimit,
  choices: [Choice],
  at: Int,
  donor: Int,
  distance: pure fn([Value?], [Value]) -> F64?,
  is_valid: pure fn([Value]) -> Bool,
) -> Bool {
  if not (0 <= at < records.size and 0 <= donor < records.size) or has_choice(choices, at) {
    return false
  }

  record = records[at]
  has_gap(record) and is_nan_away(record, records[donor], distance) and any earlier: List<Outcome> {
    earlier.size == at
      and are_served_in_turn(records, groupings, reuse_limit, choices, earlier, distance, is_valid)
      and is_considered(
        records, groupings, reuse_limit, choices, earlier, record, donor, distance, is_valid,
      )
  }
}
