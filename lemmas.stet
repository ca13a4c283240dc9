// What the proofs know about the pool, choices and first come. None of this is compiled.

part of hotdeck

// ## Groups

spec fn key_of(record: [Value?], fields: [Size]) -> List<KeyPart> {
  fields.map(field => if field < record.size { key_part(record[field]) } else { KeyPart.gap })
}

spec fn Groups.listed_for(self, record: [Value?]) -> [Size] {
  group = @keys.position(key_of(record, @fields)) else return []
  @members[group]
}

spec fn is_rising(positions: [Size]) -> Bool {
  every j in 0..positions.size {
    every i in 0..j { positions[i] < positions[j] }
  }
}

// Each complete record is listed under its key, in rising order, and nothing else is listed.
spec fn Groups.indexes(self, records: [List<Value?>]) -> Bool {
  (every donor in 0..records.size {
    has_gap(records[donor]) or @listed_for(records[donor]).has(donor)
  })
    and (every donors in @members { is_rising(donors) })
    and every group, donors in @members {
      every donor in donors {
        donor < records.size
          and not has_gap(records[donor])
          and key_of(records[donor], @fields) == @keys.key_at(group)
      }
    }
}

proof fn lists_the_group(groups: Groups, records: [List<Value?>], at: Size) {
  require groups.indexes(records) and are_sound(records) and at < records.size

  spec record = records[at]
  claim every donor in groups.listed_for(record) {
    is_in_group(records, record, groups.fields, donor)
  }

  claim every donor in 0..records.size {
    if is_in_group(records, record, groups.fields, donor) { groups.listed_for(record).has(donor) }
  }
}

// ## The pool

spec fn Pool.holds(self, records: [List<Value?>]) -> Bool {
  @donors.size == records.size
    and (every groups in @levels { groups.indexes(records) })
    and every at in 0..records.size {
      if @donors[at] is some(values) {
        is_complete_as(records[at], values) and identical(values, values_in(records[at]))
      } else {
        has_gap(records[at])
      }
    }
}

spec fn Pool.groupings(self) -> List<List<Size>> { @levels.map(groups => groups.fields) }

spec fn Pool.would_pass(
  self,
  record: [Value?],
  donor: Int,
  is_valid: pure fn([Value]) -> Bool,
) -> Bool {
  @donors.get(donor) is some(some(values)) and is_valid(as_filled(record, values))
}

spec fn Pool.would_lend(
  self,
  record: [Value?],
  donor: Int,
  distance: pure fn([Value?], [Value]) -> F64?,
  is_valid: pure fn([Value]) -> Bool,
) -> Bool {
  @would_pass(record, donor, is_valid)
    and @donors.get(donor) is some(some(values))
    and distance(record, values) is some(measured)
    and not measured.is_nan()
}

proof fn lists_the_offers(
  pool: Pool,
  records: [List<Value?>],
  at: Size,
  level: Size,
  distance: pure fn([Value?], [Value]) -> F64?,
  is_valid: pure fn([Value]) -> Bool,
) {
  require pool.holds(records) and are_sound(records)
  require at < records.size and has_gap(records[at]) and level < pool.levels.size

  spec record = records[at]
  spec group = pool.levels[level].listed_for(record)
  claim is_rising(group)
  claim every donor in 0..records.size {
    if offer_at(records, pool.groupings(), at, level, donor, distance, is_valid) is some(offered) {
      group.has(donor)
        and pool.would_pass(record, donor, is_valid)
        and pool.donors[donor] is some(values)
        and distance(record, values) == some(offered)
    } else {
      not (group.has(donor) and pool.would_lend(record, donor, distance, is_valid))
    }
  }

  lists_the_group(pool.levels[level], records, at)
}

// Every donor that would do for the record at one of the first levels is used up.
spec fn Pool.has_none_left(
  self,
  records: [List<Value?>],
  uses_left: [Size],
  at: Int,
  level_count: Int,
  distance: pure fn([Value?], [Value]) -> F64?,
  is_valid: pure fn([Value]) -> Bool,
) -> Bool {
  every level in 0..level_count {
    every donor in 0..uses_left.size {
      if offer_at(records, @groupings(), at, level, donor, distance, is_valid) is not none {
        uses_left[donor] == 0
      }
    }
  }
}

// ## Candidates

spec fn are_in_order(candidates: [Candidate]) -> Bool {
  every j in 0..candidates.size {
    every i in 0..j { candidates[i].donor < candidates[j].donor }
  }
}

// The donor has uses left, and the distance to it is NaN.
spec fn Pool.is_left_at_nan(
  self,
  record: [Value?],
  donor: Int,
  uses_left: [Size],
  distance: pure fn([Value?], [Value]) -> F64?,
) -> Bool {
  uses_left.get(donor) != some(0)
    and @donors.get(donor) is some(some(values))
    and distance(record, values) is some(measured)
    and measured.is_nan()
}

// `best` is one of the nearest candidates that pass the check, and is none only if none passes.
spec fn Pool.is_nearest(
  self,
  best: Candidate?,
  record: [Value?],
  candidates: [Candidate],
  is_valid: pure fn([Value]) -> Bool,
) -> Bool {
  winner = best
    else return every other in candidates { not @would_pass(record, other.donor, is_valid) }
  @would_pass(record, winner.donor, is_valid)
    and (any candidate in candidates { identical(candidate, winner) })
    and every other in candidates {
      if @would_pass(record, other.donor, is_valid) { winner.distance <= other.distance }
    }
}

// And of those that tie with it, it's the earliest.
spec fn Pool.is_earliest_nearest(
  self,
  best: Candidate?,
  record: [Value?],
  candidates: [Candidate],
  is_valid: pure fn([Value]) -> Bool,
) -> Bool {
  @is_nearest(best, record, candidates, is_valid) and every other in candidates {
    if best is some(winner)
        and other.distance == winner.distance
        and @would_pass(record, other.donor, is_valid) {
      winner.donor <= other.donor
    }
  }
}

// ## Picks and outcomes

spec fn times_picked(picks: [Pick?], donor: Int) -> Int {
  picks.count(held => held is some(pick) and pick.donor == donor)
}

// The donor would do at the pick's level and distance, and at no earlier level.
spec fn Pool.is_sound_pick(
  self,
  records: [List<Value?>],
  at: Int,
  pick: Pick,
  distance: pure fn([Value?], [Value]) -> F64?,
  is_valid: pure fn([Value]) -> Bool,
) -> Bool {
  offer_at(records, @groupings(), at, pick.level, pick.donor, distance, is_valid)
      == some(pick.distance)
    and every level in 0..pick.level {
      offer_at(records, @groupings(), at, level, pick.donor, distance, is_valid) is none
    }
}

spec fn Pool.are_sound_picks(
  self,
  records: [List<Value?>],
  picks: [Pick?],
  distance: pure fn([Value?], [Value]) -> F64?,
  is_valid: pure fn([Value]) -> Bool,
) -> Bool {
  every at in 0..picks.size {
    if picks[at] is some(pick) { @is_sound_pick(records, at, pick, distance, is_valid) }
  }
}

spec fn Outcome.shows(self, held: Pick?) -> Bool {
  :filled(filled) = self else return held is none
  held is some(pick)
    and filled.donor == pick.donor
    and filled.level == pick.level
    and identical(filled.distance, pick.distance)
}

// What `fill` claims of each outcome by itself.
spec fn is_sound_outcome(
  records: [List<Value?>],
  groupings: [List<Size>],
  record: [Value?],
  outcome: Outcome,
  distance: pure fn([Value?], [Value]) -> F64?,
  is_valid: pure fn([Value]) -> Bool,
) -> Bool {
  is_faithful(records, record, outcome)
    and is_as_reported(records, groupings, record, outcome, distance, is_valid)
    and is_at_first_level(records, groupings, record, outcome)
    and match outcome {
      :complete(_) => true
      :filled(filled) => is_valid(filled.values)
      :unfilled(unfilled) =>
        unfilled.reason.is_true_of(records, groupings, record, distance, is_valid)
    }
}

// ## Choices

// Just the chosen records have a pick, and it's of the chosen donor.
spec fn are_picks_of(picks: [Pick?], choices: [Choice]) -> Bool {
  (every choice in choices {
    choice.record < picks.size and picks[choice.record] is some(pick) and pick.donor == choice.donor
  })
    and every at in 0..picks.size {
      if picks[at] is not none { has_choice(choices, at) }
    }
}

spec fn have_distinct_records(choices: [Choice]) -> Bool {
  every j in 0..choices.size {
    every i in 0..j { choices[i].record != choices[j].record }
  }
}

// A donor's reserved uses can be counted by record as well as by choice.
proof fn counts_reserved(picks: [Pick?], choices: [Choice], start: Int, donor: Int) {
  require are_picks_of(picks, choices) and have_distinct_records(choices)
  require 0 <= start <= picks.size
  claim times_reserved(choices, start, donor) == times_picked(picks[start..], donor)
  decreases picks.size - start

  if start < picks.size { counts_reserved(picks, choices, start + 1, donor) }
}

// ## First come

// In each group that the record's turn reached, the distance to the donor isn't NaN, and if the
// donor would do, the pick is at least as good. That gives `hides_no_nan` and `is_no_better`.
spec fn is_not_overlooked(
  records: [List<Value?>],
  groupings: [List<Size>],
  record: [Value?],
  donor: Int,
  held: Pick?,
  distance: pure fn([Value?], [Value]) -> F64?,
  is_valid: pure fn([Value]) -> Bool,
) -> Bool {
  every level in 0..groupings.size {
    if is_in_group(records, record, groupings[level], donor)
        and not (held is some(earlier) and earlier.level < level) {
      not is_nan_away(record, records[donor], distance)
        and if offer(record, records[donor], distance, is_valid) is some(offered) {
          held is some(pick)
            and pick.level == level
            and (pick.distance < offered or (pick.distance == offered and pick.donor <= donor))
        } else {
          true
        }
    }
  }
}

// Like `is_nan_that_counts`, but in terms of the uses left, and not the earlier outcomes.
spec fn meets_nan(
  records: [List<Value?>],
  groupings: [List<Size>],
  at: Int,
  donor: Int,
  uses_left: [Size],
  distance: pure fn([Value?], [Value]) -> F64?,
  is_valid: pure fn([Value]) -> Bool,
) -> Bool {
  0 <= at < records.size
    and 0 <= donor < records.size
    and uses_left.size == records.size
    and has_gap(records[at])
    and is_nan_away(records[at], records[donor], distance)
    and uses_left[donor] > 0
    and any level in 0..groupings.size {
      is_in_group(records, records[at], groupings[level], donor) and every tried in 0..level {
        every other in 0..records.size {
          if uses_left[other] > 0 and is_in_group(records, records[at], groupings[tried], other) {
            offer(records[at], records[other], distance, is_valid) is none
          }
        }
      }
    }
}

proof fn nan_met_counts(
  records: [List<Value?>],
  groupings: [List<Size>],
  reuse_limit: ReuseLimit,
  choices: [Choice],
  earlier: List<Outcome>,
  uses_left: [Size],
  distance: pure fn([Value?], [Value]) -> F64?,
  is_valid: pure fn([Value]) -> Bool,
) {
  require are_served_in_turn(records, groupings, reuse_limit, choices, earlier, distance, is_valid)
  require not has_choice(choices, earlier.size)
  require uses_left.size == records.size
  require every donor in 0..records.size {
    (uses_left[donor] > 0) == reuse_limit.allows(donor, times_taken(earlier, choices, donor) + 1)
  }

  // `earlier` is the List that `is_nan_that_counts` asks for. A lemma's lists can be of any size,
  // but a real List has room for only this many items, so it's no limit on `fill`.
  require earlier.size <= 1 << 48

  claim every donor in 0..records.size {
    if meets_nan(records, groupings, earlier.size, donor, uses_left, distance, is_valid) {
      is_nan_that_counts(
        records, groupings, reuse_limit, choices, earlier.size, donor, distance, is_valid,
      )
    }
  }
}
