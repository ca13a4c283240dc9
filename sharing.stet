// Sharing the donors out, so that a record's or a donor's place in the input matters less.

part of hotdeck

// Who has which donor so far. Each list has an item for every record, and `borrowers` has the
// records that a donor fills. As on Pool, the `where` is why no lookup needs a guard.
type Shares {
  records: [List<Value?>],
  pool: Pool,
  seed: Int,
  picks: List<Pick?>,
  is_chosen: List<Bool>,  // Whether the caller chose the record's donor, so that it can't be moved.
  uses_left: List<Size>,
  borrowers: List<List<Size>>,
}
  where pool.donors.size == records.size and picks.size == records.size,
    uses_left.size == records.size and borrowers.size == records.size,
    is_chosen.size == records.size,
    records.all(record => record.size == pool.width),
    borrowers.all(filled => filled.all(at => at < records.size)),
    pool.are_donors(picks)
  claim @pool.holds(@records) and are_sound(@records)
  claim every at in 0..@picks.size {
    if @picks[at] is some(pick) { @borrowers[pick.donor].has(at) }
  }
  claim every at in 0..@picks.size {
    if @is_chosen[at] { @picks[at] is not none }
  }
  claim every donor in 0..@borrowers.size {
    every at in @borrowers[donor] { @picks[at] is some(pick) and pick.donor == donor }
  }

fn share_out(
  records: [List<Value?>],
  take pool: Pool,
  take chosen: List<Pick?>,
  take uses_left: List<Size>,
  seed: Int,
  distance: pure fn([Value?], [Value]) -> F64?,
  is_valid: pure fn([Value]) -> Bool,
) -> List<Outcome> fails Problem {
  require pool.donors.size == records.size and uses_left.size == records.size
  require records.all(record => record.size == pool.width)
  require chosen.size == records.size and pool.are_donors(chosen)
  proved require pool.holds(records) and are_sound(records)
  proved require pool.are_sound_picks(records, chosen, distance, is_valid)

  spec groupings = (old pool).groupings()
  claim succeeds or fails :nan_distance(_, _)
  claim if succeeds {
    result.size == records.size and every at in 0..records.size {
      is_sound_outcome(records, groupings, records[at], result[at], distance, is_valid)
    }
  }

  claim if succeeds {
    every at in 0..records.size {
      if (old chosen)[at] is some(pick) { result[at].is_from(pick.donor) }
    }
  }

  claim if succeeds {
    every donor in 0..records.size {
      times_used(result, donor) <= times_picked(old chosen, donor) + (old uses_left)[donor]
    }
  }

  claim if succeeds {
    every at in 0..records.size {
      every donor in 0..records.size {
        if (old chosen)[at] is none
            and times_used(result, donor)
              < times_picked(old chosen, donor) + (old uses_left)[donor] {
          is_no_nearer(records, groupings, at, donor, result[at], distance, is_valid)
        }
      }
    }
  }

  claim if succeeds {
    every other: List<Size?> {
      if would_all_do(records, groupings, other, distance, is_valid)
          and is_within(other, old chosen, old uses_left) {
        planned_count(other) <= filled_count(result)
      }
    }
  }

  claim if fails :nan_distance(at, donor) {
    is_nan_in_group(records, groupings, at, donor, distance)
      and (old uses_left)[donor] > 0
      and (old chosen)[at] is none
  }

  is_chosen = chosen.map(held => held is not none)
  borrowers = borrowers_of(chosen)
  var shares = Shares { records, pool, seed, picks: chosen, is_chosen, uses_left, borrowers }
  shares.take_turns(distance, is_valid)
  marks = shares.fill_stranded(distance, is_valid)
  prove every other: List<Size?> {
    if would_all_do(records, groupings, other, distance, is_valid)
        and is_within(other, old chosen, old uses_left) {
      planned_count(other) <= picked_count(shares.picks)
    }
  } by {
    fills_the_most(shares, marks, other, distance, is_valid)
  }

  shares.outcomes(distance, is_valid)
}

fn borrowers_of(picks: [Pick?]) -> List<List<Size>> {
  require picks.all(held => if held is some(pick) { pick.donor < picks.size } else { true })
  claim result.size == picks.size and result.all(filled => filled.all(at => at < picks.size))
  claim every at in 0..picks.size {
    if picks[at] is some(pick) { result[pick.donor].has(at) }
  }

  claim every donor in 0..picks.size {
    every at in result[donor] { picks[at] is some(pick) and pick.donor == donor }
  }

  var borrowers = picks.map(_ => List<Size>())
  for at, held in picks {
    if held is some(pick) { borrowers[pick.donor].push(at) }
  }

  borrowers
}

// Every record that's still unfilled has a turn at one grouping, before any tries the next.
fn Shares.take_turns(
  edit self,
  distance: pure fn([Value?], [Value]) -> F64?,
  is_valid: pure fn([Value]) -> Bool,
) fails Problem {
  proved require @is_fair(distance, is_valid)
  claim @is_fair(distance, is_valid) and @follows(old self)
  claim succeeds or fails :nan_distance(_, _)
  claim if fails :nan_distance(at, donor) {
    is_nan_in_group(@records, @pool.groupings(), at, donor, distance)
      and @uses_left[donor] > 0
      and not @is_chosen[at]
  }

  for level in 0..@pool.levels.size {
    invariant @is_fair(distance, is_valid) and @follows(old self)
    invariant @has_offered(level, 0, distance, is_valid)

    for at in 0..@records.size {
      invariant @is_fair(distance, is_valid) and @follows(old self)
      invariant @has_offered(level, at, distance, is_valid)

      if @is_unfilled(at) { @take_turn(at, level, distance, is_valid) }
    }
  }
}

fn Shares.take_turn(
  edit self,
  at: Size,
  level: Size,
  distance: pure fn([Value?], [Value]) -> F64?,
  is_valid: pure fn([Value]) -> Bool,
) fails Problem {
  require at < @records.size and level < @pool.levels.size
  proved require @is_unfilled(at) and @is_fair(distance, is_valid)
  proved require @has_offered(level, at, distance, is_valid)
  claim @is_fair(distance, is_valid) and @follows(old self)
  claim if succeeds {
    @has_offered(level, at + 1, distance, is_valid)
  } else {
    fails :nan_distance(_, _)
  }

  claim if fails :nan_distance(reported, donor) {
    reported == at
      and is_nan_in_group(@records, @pool.groupings(), at, donor, distance)
      and @uses_left[donor] > 0
      and not @is_chosen[at]
  }

  proof lists_the_offers(@pool, @records, at, level, distance, is_valid)
  record = @records[at]
  group = @pool.levels[level].donors_for(record)
  candidates = @pool.candidates(at, record, group, @uses_left, distance)
  best = @fairest(at, candidates, is_valid)
  proof nearest_is_fair(self, best, candidates, at, level, distance, is_valid)
  if best is some(winner) { @give(at, winner.picked_at(level)) }
}

fn Shares.is_unfilled(self, at: Size) -> Bool {
  require at < @records.size

  @pool.donors[at] is none and @picks[at] is none
}

fn Shares.give(edit self, at: Size, pick: Pick) {
  require at < @records.size and is_donor(@pool.donors, pick.donor, @pool.width)
  require @uses_left[pick.donor] > 0
  claim identical(@picks, (old @picks).with_item_at(at, some(pick)))
  claim @uses_left == (old @uses_left).with_item_at(pick.donor, (old @uses_left)[pick.donor] - 1)
  claim every donor in 0..@picks.size {
    times_picked(@picks, donor)
      == times_picked(old @picks, donor)
        + Int(pick.donor == donor)
        - Int((old @picks)[at] is some(former) and former.donor == donor)
  }

  @uses_left[pick.donor] -= 1
  @assign(at, pick)
}

// Sets the record's donor, and leaves it to the caller to count the uses.
fn Shares.assign(edit self, at: Size, pick: Pick) {
  require at < @records.size and is_donor(@pool.donors, pick.donor, @pool.width)
  claim identical(@picks, (old @picks).with_item_at(at, some(pick)))
  claim every donor in 0..@picks.size {
    times_picked(@picks, donor)
      == times_picked(old @picks, donor)
        + Int(pick.donor == donor)
        - Int((old @picks)[at] is some(former) and former.donor == donor)
  }

  if @picks[at] is some(former) { @borrowers[former.donor].retain(borrower => borrower != at) }
  @picks[at] = pick
  @borrowers[pick.donor].push(at)
}

// In a draw, the donor with the record's lowest lot wins. A lot depends on nothing but the seed and
// the two positions, so no other record or donor can change it.
fn lot(seed: Int, at: Size, donor: Size) -> u64 {
  var of_record = random.stream(seed, at)
  var of_pair = random.stream(of_record.next(), donor)
  of_pair.next()
}

// Of the nearest candidates that pass the check, draws one of those that fill the fewest records.
fn Shares.fairest(
  self,
  at: Size,
  candidates: [Candidate],
  is_valid: pure fn([Value]) -> Bool,
) -> Candidate? {
  require at < @records.size
  require candidates.all(candidate => is_donor(@pool.donors, candidate.donor, @pool.width))
  proved require every candidate in candidates { not candidate.distance.is_nan() }
  proved require are_in_order(candidates)

  // The second claim implies the first, but only the first is simple enough for callers' guards to
  // use. Without it, `stet add` reports that the package may panic (test/importer.sh).
  claim if result is some(found) { candidates.any(candidate => candidate.donor == found.donor) }
  claim @pool.is_nearest(result, @records[at], candidates, is_valid)

  record = @records[at]
  nearest = try @pool.nearest_passing(record, candidates, is_valid)
  var best = nearest, lowest = (@borrowers[nearest.donor].size, lot(@seed, at, nearest.donor))
  var draft = Draft.new(record)
  for candidate in candidates {
    if candidate.distance != nearest.distance { continue }
    rank = (@borrowers[candidate.donor].size, lot(@seed, at, candidate.donor))
    if rank < lowest and draft.passes_with(@pool.values_of(candidate.donor), is_valid) {
      (best, lowest) = (candidate, rank)
    }
  }

  best
}

fn Shares.outcomes(
  self,
  distance: pure fn([Value?], [Value]) -> F64?,
  is_valid: pure fn([Value]) -> Bool,
) -> List<Outcome> {
  proved require @is_fair(distance, is_valid)
    and @has_offered(@pool.levels.size, 0, distance, is_valid)
  claim result.size == @records.size and every at in 0..@records.size {
    result[at].shows(@picks[at])
      and is_sound_outcome(
        @records,
        @pool.groupings(),
        @records[at],
        result[at],
        distance,
        is_valid,
      )
  }

  claim every donor in 0..@records.size { times_used(result, donor) == times_picked(@picks, donor) }
  claim filled_count(result) == picked_count(@picks)

  var outcomes = List<Outcome>()
  for at in 0..@records.size {
    invariant outcomes.size == at and filled_count(outcomes) == picked_count(@picks[..at])
    invariant every donor in 0..@records.size {
      times_used(outcomes, donor) == times_picked(@picks[..at], donor)
    }

    outcomes.push(@pool.outcome_for(@records, at, @picks[at], @uses_left, distance, is_valid))
  }

  outcomes
}
