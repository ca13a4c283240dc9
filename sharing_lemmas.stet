// What sharing's turns establish, and its chains then preserve. None of this is compiled.

part of hotdeck

// Each donor's uses, spent and left, add up to what they did before, and none has more left.
// No chosen record has moved.
spec fn Shares.follows(self, before: Shares) -> Bool {
  @picks.size == before.picks.size
    and (every at in 0..@picks.size {
      if @is_chosen[at] { identical(@picks[at], before.picks[at]) }
    })
    and every donor in 0..@picks.size {
      @uses_left[donor] <= before.uses_left[donor]
        and @uses_left[donor] + times_picked(@picks, donor)
          == before.uses_left[donor] + times_picked(before.picks, donor)
    }
}

// The pick is sound, and no better donor has a use left.
spec fn Pool.is_fair_pick(
  self,
  records: [List<Value?>],
  uses_left: [Size],
  at: Int,
  pick: Pick,
  distance: pure fn([Value?], [Value]) -> F64?,
  is_valid: pure fn([Value]) -> Bool,
) -> Bool {
  @is_sound_pick(records, at, pick, distance, is_valid) and every level in 0..@levels.size {
    every donor in 0..uses_left.size {
      if uses_left[donor] > 0
          and offer_at(records, @groupings(), at, level, donor, distance, is_valid)
            is some(offered) {
        pick.level < level or (pick.level == level and pick.distance <= offered)
      }
    }
  }
}

spec fn Shares.is_fair(
  self,
  distance: pure fn([Value?], [Value]) -> F64?,
  is_valid: pure fn([Value]) -> Bool,
) -> Bool {
  every at in 0..@picks.size {
    if @picks[at] is some(pick) {
      if @is_chosen[at] {
        @pool.is_sound_pick(@records, at, pick, distance, is_valid)
      } else {
        @pool.is_fair_pick(@records, @uses_left, at, pick, distance, is_valid)
      }
    }
  }
}

// No unfilled record passed over a donor at its turns, which the first `count` have had at `level`.
spec fn Shares.has_offered(
  self,
  level: Int,
  count: Int,
  distance: pure fn([Value?], [Value]) -> F64?,
  is_valid: pure fn([Value]) -> Bool,
) -> Bool {
  every at in 0..@picks.size {
    if @picks[at] is none {
      @pool.has_none_left(@records, @uses_left, at, level + Int(at < count), distance, is_valid)
    }
  }
}

// The candidates that pass the check are just the donors that would do and have a use left.
spec fn Shares.are_left(
  self,
  candidates: [Candidate],
  at: Size,
  level: Size,
  distance: pure fn([Value?], [Value]) -> F64?,
  is_valid: pure fn([Value]) -> Bool,
) -> Bool {
  at < @records.size
    and (every found in candidates {
      found.donor < @uses_left.size
        and @uses_left[found.donor] > 0
        and not found.distance.is_nan()
        and (not @pool.would_pass(@records[at], found.donor, is_valid)
          or offer_at(@records, @pool.groupings(), at, level, found.donor, distance, is_valid)
            == some(found.distance))
    })
    and every donor in 0..@uses_left.size {
      if @uses_left[donor] > 0
          and offer_at(@records, @pool.groupings(), at, level, donor, distance, is_valid)
            is some(offered) {
        @pool.would_pass(@records[at], donor, is_valid)
          and any found in candidates { found.donor == donor and found.distance == offered }
      }
    }
}

proof fn nearest_is_fair(
  shares: Shares,
  best: Candidate?,
  candidates: [Candidate],
  at: Size,
  level: Size,
  distance: pure fn([Value?], [Value]) -> F64?,
  is_valid: pure fn([Value]) -> Bool,
) {
  require shares.are_left(candidates, at, level, distance, is_valid)
  require shares.pool.has_none_left(shares.records, shares.uses_left, at, level, distance, is_valid)
  require shares.pool.is_nearest(best, shares.records[at], candidates, is_valid)
  claim if best is some(winner) {
    shares.pool.is_fair_pick(
      shares.records,
      shares.uses_left,
      at,
      winner.picked_at(level),
      distance,
      is_valid,
    )
  } else {
    shares.pool.has_none_left(shares.records, shares.uses_left, at, level + 1, distance, is_valid)
  }
}
