// Building a record's outcome, once it's known which donor it gets, if any.

part of hotdeck

fn Pool.outcome_for(
  self,
  records: [List<Value?>],
  at: Size,
  held: Pick?,
  uses_left: [Size],
  distance: pure fn([Value?], [Value]) -> F64?,
  is_valid: pure fn([Value]) -> Bool,
) -> Outcome {
  require at < records.size and records[at].size == @width
  require uses_left.size == records.size and @donors.size == records.size
  require if held is some(pick) { is_donor(@donors, pick.donor, @width) } else { true }
  proved require @holds(records) and are_sound(records)
  proved require if held is some(pick) {
    @is_sound_pick(records, at, pick, distance, is_valid)
  } else {
    @has_none_left(records, uses_left, at, @levels.size, distance, is_valid)
  }

  claim result.shows(held)
  claim is_sound_outcome(records, @groupings(), records[at], result, distance, is_valid)

  if @donors[at] is some(values) { return :complete(values) }
  record = records[at]
  if held is some(pick) { return :filled(@filled_from(record, pick)) }
  prove every level in 0..@levels.size {
    every donor in 0..records.size {
      @levels[level].listed_for(record).has(donor)
        == is_in_group(records, record, @groupings()[level], donor)
    }
  } by {
    lists_the_group(@levels[level], records, at)
  }

  prove every level in 0..@levels.size {
    every donor in 0..records.size {
      if @levels[level].listed_for(record).has(donor)
          and @would_lend(record, donor, distance, is_valid) {
        uses_left[donor] == 0
      }
    }
  } by {
    lists_the_offers(self, records, at, level, distance, is_valid)
  }

  reason = @why_unfilled(record, uses_left, distance, is_valid)
  :unfilled(Unfilled { values: record, reason })
}

fn Pool.filled_from(self, record: [Value?], pick: Pick) -> Filled {
  require is_donor(@donors, pick.donor, record.size)
  claim result.donor == pick.donor

  Filled {
    values: merged(record, @values_of(pick.donor)),
    is_borrowed: record.map(value => value is none),
    donor: pick.donor,
    level: pick.level,
    distance: pick.distance,
  }
}

// Only the used-up donors are tried, since the search has rejected all the others. None of them can
// be picked, so a NaN distance doesn't fail the call. It only means that the donor wouldn't do.
fn Pool.why_unfilled(
  self,
  record: [Value?],
  uses_left: [Size],
  distance: pure fn([Value?], [Value]) -> F64?,
  is_valid: pure fn([Value]) -> Bool,
) -> Reason {
  require record.size == @width and uses_left.size == @donors.size and not @donors.is_empty()
  claim (result is :no_donors) == every groups in @levels { groups.listed_for(record).size == 0 }
  claim (result is :used_up) == any groups in @levels {
    any donor in groups.listed_for(record) {
      uses_left.get(donor) == some(0) and @would_lend(record, donor, distance, is_valid)
    }
  }

  var reason = Reason.no_donors, draft = Draft.new(record)
  for groups in @levels {
    for donor in groups.donors_for(record) {
      reason = :all_rejected
      if uses_left[donor] > 0 { continue }
      if draft.offer_from(@values_of(donor), distance, is_valid) is not none { return :used_up }
    }
  }

  reason
}
