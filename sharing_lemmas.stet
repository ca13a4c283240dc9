// What the proofs know about the data of sharing. None of this is compiled.

part of hotdeck

spec fn times_picked(picks: [Pick?], donor: Int) -> Int {
  picks.count(held => held is some(pick) and pick.donor == donor)
}

// Each donor's uses, spent and left, add up to what they did before, and none has more left.
// No chosen record has moved.
spec fn Shares.follows(self, before: Shares) -> Bool {
  @picks.size == before.picks.size
    and (every at in 0..@picks.size {
      if @is_chosen[at] { identical(@picks[at], before.picks[at]) }
    })
    and every donor in 0..@picks.size {
      @uses_left[donor] <= before.uses_left[donor]
        and @uses_left[donor] + times_picked(@picks, donor)
          == before.uses_left[donor] + times_picked(before.picks, donor)
    }
}

// The pick is sound, and no better donor has a use left.
spec fn Pool.is_fair_pick(
  self,
  records: [List<Value?>],
  uses_left: [Size],
  at: Int,
  pick: Pick,
  distance: pure fn([Value?], [Value]) -> F64?,
  is_valid: pure fn([Value]) -> Bool,
) -> Bool {
  @is_sound_pick(records, at, pick, distance, is_valid) and every level in 0..@levels.size {
    every donor in 0..uses_left.size {
      if uses_left[donor] > 0
          and offer_at(records, @groupings(), at, level, donor, distance, is_valid)
            is some(offered) {
        pick.level < level or (pick.level == level and pick.distance <= offered)
      }
    }
  }
}

spec fn Shares.is_fair(
  self,
  distance: pure fn([Value?], [Value]) -> F64?,
  is_valid: pure fn([Value]) -> Bool,
) -> Bool {
  every at in 0..@picks.size {
    if @picks[at] is some(pick) {
      if @is_chosen[at] {
        @pool.is_sound_pick(@records, at, pick, distance, is_valid)
      } else {
        @pool.is_fair_pick(@records, @uses_left, at, pick, distance, is_valid)
      }
    }
  }
}

// Every donor that would do for the record at one of the first levels is used up.
spec fn Pool.has_none_left(
  self,
  records: [List<Value?>],
  uses_left: [Size],
  at: Int,
  level_count: Int,
  distance: pure fn([Value?], [Value]) -> F64?,
  is_valid: pure fn([Value]) -> Bool,
) -> Bool {
  every level in 0..level_count {
    every donor in 0..uses_left.size {
      if offer_at(records, @groupings(), at, level, donor, distance, is_valid) is not none {
        uses_left[donor] == 0
      }
    }
  }
}

// No unfilled record passed over a donor at its turns, which the first `count` have had at `level`.
spec fn Shares.has_offered(
  self,
  level: Int,
  count: Int,
  distance: pure fn([Value?], [Value]) -> F64?,
  is_valid: pure fn([Value]) -> Bool,
) -> Bool {
  every at in 0..@picks.size {
    if @picks[at] is none {
      @pool.has_none_left(@records, @uses_left, at, level + Int(at < count), distance, is_valid)
    }
  }
}

// No open donor would do for the record.
spec fn Pool.is_enclosed(
  self,
  records: [List<Value?>],
  marks: [Mark],
  at: Int,
  distance: pure fn([Value?], [Value]) -> F64?,
  is_valid: pure fn([Value]) -> Bool,
) -> Bool {
  every level in 0..@levels.size {
    every donor in 0..marks.size {
      if offer_at(records, @groupings(), at, level, donor, distance, is_valid) is not none {
        marks[donor] is not :open
      }
    }
  }
}

// Between searches, each donor is open, or else stuck and used up. Only stuck donors would do for a
// record that one of them fills and that may move, or for one of the first `count` records that's
// unfilled.
spec fn Shares.are_stuck(
  self,
  marks: [Mark],
  count: Int,
  distance: pure fn([Value?], [Value]) -> F64?,
  is_valid: pure fn([Value]) -> Bool,
) -> Bool {
  marks.size == @picks.size
    and (every donor in 0..@picks.size {
      marks[donor] is :open or (marks[donor] is :stuck and @uses_left[donor] == 0)
    })
    and every at in 0..@picks.size {
      if not @is_chosen[at]
          and (if @picks[at] is some(pick) {
            marks.get(pick.donor) is some(:stuck)
          } else {
            at < count
          }) {
        @pool.is_enclosed(@records, marks, at, distance, is_valid)
      }
    }
}

// The mover is the stranded record, or holds the donor that the previous move wants.
spec fn Search.displaces(self, mover: Size, previous: Size?, picks: [Pick?]) -> Bool {
  index = previous else return mover == @stranded
  index < @moves.size
    and mover < picks.size
    and picks[mover] is some(held)
    and held.donor == @moves[index].pick.donor
}

// Each move follows from an earlier one.
spec fn Search.is_tree(self, picks: [Pick?]) -> Bool {
  every i, move in @moves {
    @displaces(move.mover, move.previous, picks)
      and if move.previous is some(previous) { previous < i } else { true }
  }
}

// There's one move to each reached donor, and none to any other.
spec fn Search.marks_its_moves(self) -> Bool {
  (every j in 0..@moves.size {
    every i in 0..j { @moves[i].pick.donor != @moves[j].pick.donor }
  })
    and (every move in @moves { @marks.get(move.pick.donor) is some(:reached) })
    and every donor in 0..@marks.size {
      if @marks[donor] is :reached {
        any move in @moves { move.pick.donor == donor }
      }
    }
}

spec fn Shares.may_move(self, at: Size) -> Bool { at < @is_chosen.size and not @is_chosen[at] }

spec fn Search.is_sound(
  self,
  shares: Shares,
  distance: pure fn([Value?], [Value]) -> F64?,
  is_valid: pure fn([Value]) -> Bool,
) -> Bool {
  @marks.size == shares.picks.size
    and @stranded < shares.records.size
    and has_gap(shares.records[@stranded])
    and @is_tree(shares.picks)
    and (every move in @moves { shares.may_move(move.mover) })
    and @marks_its_moves()
    and (every donor in 0..@marks.size {
      if @marks[donor] is not :open { shares.uses_left[donor] == 0 }
    })
    and every move in @moves {
      shares.pool.is_fair_pick(
        shares.records, shares.uses_left, move.mover, move.pick, distance, is_valid,
      )
    }
}

spec fn have_same_stuck(marks: [Mark], others: [Mark]) -> Bool {
  marks.size == others.size
    and every donor in 0..marks.size { (marks[donor] is :stuck) == (others[donor] is :stuck) }
}

spec fn Search.extends(self, before: Search) -> Bool {
  have_same_stuck(@marks, before.marks)
    and before.moves.size <= @moves.size
    and (every i in 0..before.moves.size { identical(@moves[i], before.moves[i]) })
    and @most_moves() == before.most_moves()
    and every donor in 0..@marks.size {
      if before.marks[donor] is :reached { @marks[donor] is :reached }
    }
}

// Each new move is this record's, to one of the offers.
spec fn Search.adds_only(
  self,
  before: Search,
  mover: Size,
  previous: Size?,
  level: Size,
  offers: [Candidate],
) -> Bool {
  every i in before.moves.size..@moves.size {
    @moves[i].mover == mover
      and @moves[i].previous == previous
      and @moves[i].pick.level == level
      and any offered in offers {
        offered.donor == @moves[i].pick.donor
          and identical(offered.distance, @moves[i].pick.distance)
      }
  }
}

spec fn Lead.is_due(self, floors: [Size], donor: Int) -> Bool {
  floors.get(donor) is some(floor) and @depth + 1 + floor <= @length
}

spec fn Search.all_leads(self) -> [Lead] { @postponed + @leads }

spec fn Search.has_lead(self, at: Int) -> Bool {
  any lead in @all_leads() { lead.mover == at }
}

spec fn Search.has_sound_leads(self, shares: Shares) -> Bool {
  every lead in @all_leads() {
    @displaces(lead.mover, lead.previous, shares.picks) and shares.may_move(lead.mover)
  }
}

// The record may move, and holds the donor that the move at this index wants.
spec fn Search.would_displace(self, shares: Shares, index: Int, at: Int) -> Bool {
  shares.picks[at] is some(held)
    and held.donor == @moves[index].pick.donor
    and not shares.is_chosen[at]
}

spec fn Search.has_leads_for(self, shares: Shares, index: Int) -> Bool {
  every at in 0..shares.picks.size {
    if @would_displace(shares, index, at) { @has_lead(at) }
  }
}

spec fn Search.has_met(self, shares: Shares, at: Int) -> Bool {
  at == @stranded or any index in 0..@moves.size { @would_displace(shares, index, at) }
}

// Each record that the search has met still has a lead, or else no donor left to reach.
spec fn Search.covers(
  self,
  shares: Shares,
  distance: pure fn([Value?], [Value]) -> F64?,
  is_valid: pure fn([Value]) -> Bool,
) -> Bool {
  every at in 0..shares.picks.size {
    if @has_met(shares, at) {
      @has_lead(at) or shares.pool.is_enclosed(shares.records, @marks, at, distance, is_valid)
    }
  }
}

// No record that the search has met has an open donor.
spec fn Search.is_exhausted(
  self,
  shares: Shares,
  distance: pure fn([Value?], [Value]) -> F64?,
  is_valid: pure fn([Value]) -> Bool,
) -> Bool {
  every at in 0..shares.picks.size {
    if @has_met(shares, at) {
      shares.pool.is_enclosed(shares.records, @marks, at, distance, is_valid)
    }
  }
}

// A search that finds no chain has reached all that another for the same record did, as far as the
// other's first `count` moves. So the other found no chain either.
proof fn reaches_as_far(
  shares: Shares,
  other: Search,
  failed: Search,
  count: Int,
  distance: pure fn([Value?], [Value]) -> F64?,
  is_valid: pure fn([Value]) -> Bool,
) {
  require other.is_sound(shares, distance, is_valid) and failed.is_sound(shares, distance, is_valid)
  require other.stranded == failed.stranded and have_same_stuck(other.marks, failed.marks)
  require failed.is_exhausted(shares, distance, is_valid) and 0 <= count <= other.moves.size
  claim every index in 0..count { failed.marks[other.moves[index].pick.donor] is :reached }

  if count > 0 {
    reaches_as_far(shares, other, failed, count - 1, distance, is_valid)
    prove failed.has_met(shares, other.moves[count - 1].mover)
  }
}

// A lead that's postponed comes back longer, so that can only happen so often.
spec fn Lead.patience(self) -> Int { max_length + 1 - @length }

spec fn Search.patience(self) -> Int { @all_leads().sum(lead => lead.patience()) }

// Each move reaches a new donor, so this stays the same as the search goes on.
spec fn Search.most_moves(self) -> Int { @moves.size + @marks.count(mark => mark is :open) }

// A record's pick has changed only by the last move, or by one of the others.
spec fn Search.explains(self, picks: [Pick?], before: [Pick?], last: Move) -> Bool {
  picks.size == before.size and every at in 0..picks.size {
    identical(picks[at], before[at])
      or (at == last.mover and identical(picks[at], some(last.pick)))
      or any move in @moves { at == move.mover and identical(picks[at], some(move.pick)) }
  }
}

proof fn lists_the_offers(
  pool: Pool,
  records: [List<Value?>],
  at: Size,
  level: Size,
  distance: pure fn([Value?], [Value]) -> F64?,
  is_valid: pure fn([Value]) -> Bool,
) {
  require pool.holds(records) and are_sound(records)
  require at < records.size and has_gap(records[at]) and level < pool.levels.size

  spec record = records[at]
  spec group = pool.levels[level].listed_for(record)
  claim is_rising(group)
  claim every donor in 0..records.size {
    if offer_at(records, pool.groupings(), at, level, donor, distance, is_valid) is some(offered) {
      group.has(donor)
        and pool.would_pass(record, donor, is_valid)
        and pool.donors[donor] is some(values)
        and distance(record, values) == some(offered)
    } else {
      not (group.has(donor) and pool.would_lend(record, donor, distance, is_valid))
    }
  }

  lists_the_group(pool.levels[level], records, at)
}

// The candidates that pass the check are just the donors that would do and have a use left.
spec fn Shares.are_left(
  self,
  candidates: [Candidate],
  at: Size,
  level: Size,
  distance: pure fn([Value?], [Value]) -> F64?,
  is_valid: pure fn([Value]) -> Bool,
) -> Bool {
  at < @records.size
    and (every found in candidates {
      found.donor < @uses_left.size
        and @uses_left[found.donor] > 0
        and not found.distance.is_nan()
        and (not @pool.would_pass(@records[at], found.donor, is_valid)
          or offer_at(@records, @pool.groupings(), at, level, found.donor, distance, is_valid)
            == some(found.distance))
    })
    and every donor in 0..@uses_left.size {
      if @uses_left[donor] > 0
          and offer_at(@records, @pool.groupings(), at, level, donor, distance, is_valid)
            is some(offered) {
        @pool.would_pass(@records[at], donor, is_valid)
          and any found in candidates { found.donor == donor and found.distance == offered }
      }
    }
}

spec fn Pool.is_among_nearest(
  self,
  best: Candidate?,
  record: [Value?],
  candidates: [Candidate],
  is_valid: pure fn([Value]) -> Bool,
) -> Bool {
  winner = best
    else return every other in candidates { not @would_pass(record, other.donor, is_valid) }
  @would_pass(record, winner.donor, is_valid)
    and (any candidate in candidates { identical(candidate, winner) })
    and every other in candidates {
      if @would_pass(record, other.donor, is_valid) { winner.distance <= other.distance }
    }
}

proof fn nearest_is_fair(
  shares: Shares,
  best: Candidate?,
  candidates: [Candidate],
  at: Size,
  level: Size,
  distance: pure fn([Value?], [Value]) -> F64?,
  is_valid: pure fn([Value]) -> Bool,
) {
  require shares.are_left(candidates, at, level, distance, is_valid)
  require shares.pool.has_none_left(shares.records, shares.uses_left, at, level, distance, is_valid)
  require shares.pool.is_among_nearest(best, shares.records[at], candidates, is_valid)
  claim if best is some(winner) {
    shares.pool.is_fair_pick(
      shares.records,
      shares.uses_left,
      at,
      winner.picked_at(level),
      distance,
      is_valid,
    )
  } else {
    shares.pool.has_none_left(shares.records, shares.uses_left, at, level + 1, distance, is_valid)
  }
}

spec fn Outcome.shows(self, held: Pick?) -> Bool {
  :filled(filled) = self else return held is none
  held is some(pick)
    and filled.donor == pick.donor
    and filled.level == pick.level
    and identical(filled.distance, pick.distance)
}
