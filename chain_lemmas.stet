// What the proofs know about the search for a chain. None of this is compiled.

part of hotdeck

// ## Marks

// No open donor would do for the record.
spec fn Pool.is_enclosed(
  self,
  records: [List<Value?>],
  marks: [Mark],
  at: Int,
  distance: pure fn([Value?], [Value]) -> F64?,
  is_valid: pure fn([Value]) -> Bool,
) -> Bool {
  every level in 0..@levels.size {
    every donor in 0..marks.size {
      if offer_at(records, @groupings(), at, level, donor, distance, is_valid) is not none {
        marks[donor] is not :open
      }
    }
  }
}

// Between searches, each donor is open, or else stuck and used up. Only stuck donors would do for a
// record that one of them fills and that may move, or for one of the first `count` records that's
// unfilled.
spec fn Shares.are_stuck(
  self,
  marks: [Mark],
  count: Int,
  distance: pure fn([Value?], [Value]) -> F64?,
  is_valid: pure fn([Value]) -> Bool,
) -> Bool {
  marks.size == @picks.size
    and (every donor in 0..@picks.size {
      marks[donor] is :open or (marks[donor] is :stuck and @uses_left[donor] == 0)
    })
    and every at in 0..@picks.size {
      if not @is_chosen[at]
          and (if @picks[at] is some(pick) {
            marks.get(pick.donor) is some(:stuck)
          } else {
            at < count
          }) {
        @pool.is_enclosed(@records, marks, at, distance, is_valid)
      }
    }
}

spec fn have_same_stuck(marks: [Mark], others: [Mark]) -> Bool {
  marks.size == others.size
    and every donor in 0..marks.size { (marks[donor] is :stuck) == (others[donor] is :stuck) }
}

// There's one move to each reached donor, and none to any other.
spec fn Search.marks_its_moves(self) -> Bool {
  (every j in 0..@moves.size {
    every i in 0..j { @moves[i].pick.donor != @moves[j].pick.donor }
  })
    and (every move in @moves { @marks.get(move.pick.donor) is some(:reached) })
    and every donor in 0..@marks.size {
      if @marks[donor] is :reached {
        any move in @moves { move.pick.donor == donor }
      }
    }
}

// ## Why a chain that's found can be followed

spec fn Shares.may_move(self, at: Size) -> Bool { at < @is_chosen.size and not @is_chosen[at] }

// The mover is the stranded record, or holds the donor that the previous move wants.
spec fn Search.displaces(self, mover: Size, previous: Size?, picks: [Pick?]) -> Bool {
  index = previous else return mover == @stranded
  index < @moves.size
    and mover < picks.size
    and picks[mover] is some(held)
    and held.donor == @moves[index].pick.donor
}

// Each move follows from an earlier one.
spec fn Search.is_tree(self, picks: [Pick?]) -> Bool {
  every i, move in @moves {
    @displaces(move.mover, move.previous, picks)
      and if move.previous is some(previous) { previous < i } else { true }
  }
}

spec fn Search.is_sound(
  self,
  shares: Shares,
  distance: pure fn([Value?], [Value]) -> F64?,
  is_valid: pure fn([Value]) -> Bool,
) -> Bool {
  @marks.size == shares.picks.size
    and @stranded < shares.records.size
    and has_gap(shares.records[@stranded])
    and @is_tree(shares.picks)
    and (every move in @moves { shares.may_move(move.mover) })
    and @marks_its_moves()
    and (every donor in 0..@marks.size {
      if @marks[donor] is not :open { shares.uses_left[donor] == 0 }
    })
    and every move in @moves {
      shares.pool.is_fair_pick(
        shares.records, shares.uses_left, move.mover, move.pick, distance, is_valid,
      )
    }
}

spec fn Search.extends(self, before: Search) -> Bool {
  have_same_stuck(@marks, before.marks)
    and before.moves.size <= @moves.size
    and (every i in 0..before.moves.size { identical(@moves[i], before.moves[i]) })
    and @most_moves() == before.most_moves()
    and every donor in 0..@marks.size {
      if before.marks[donor] is :reached { @marks[donor] is :reached }
    }
}

// Each new move is this record's, to one of the offers.
spec fn Search.adds_only(
  self,
  before: Search,
  mover: Size,
  previous: Size?,
  level: Size,
  offers: [Candidate],
) -> Bool {
  every i in before.moves.size..@moves.size {
    @moves[i].mover == mover
      and @moves[i].previous == previous
      and @moves[i].pick.level == level
      and any offered in offers {
        offered.donor == @moves[i].pick.donor
          and identical(offered.distance, @moves[i].pick.distance)
      }
  }
}

// A record's pick has changed only by the last move, or by one of the others.
spec fn Search.explains(self, picks: [Pick?], before: [Pick?], last: Move) -> Bool {
  picks.size == before.size and every at in 0..picks.size {
    identical(picks[at], before[at])
      or (at == last.mover and identical(picks[at], some(last.pick)))
      or any move in @moves { at == move.mover and identical(picks[at], some(move.pick)) }
  }
}

// ## Why no chain is missed

spec fn Lead.is_due(self, floors: [Size], donor: Int) -> Bool {
  floors.get(donor) is some(floor) and @depth + 1 + floor <= @length
}

spec fn Search.all_leads(self) -> [Lead] { @postponed + @leads }

spec fn Search.has_lead(self, at: Int) -> Bool {
  any lead in @all_leads() { lead.mover == at }
}

spec fn Search.has_sound_leads(self, shares: Shares) -> Bool {
  every lead in @all_leads() {
    @displaces(lead.mover, lead.previous, shares.picks) and shares.may_move(lead.mover)
  }
}

// The record may move, and holds the donor that the move at this index wants.
spec fn Search.would_displace(self, shares: Shares, index: Int, at: Int) -> Bool {
  shares.picks[at] is some(held)
    and held.donor == @moves[index].pick.donor
    and not shares.is_chosen[at]
}

spec fn Search.has_leads_for(self, shares: Shares, index: Int) -> Bool {
  every at in 0..shares.picks.size {
    if @would_displace(shares, index, at) { @has_lead(at) }
  }
}

spec fn Search.has_met(self, shares: Shares, at: Int) -> Bool {
  at == @stranded or any index in 0..@moves.size { @would_displace(shares, index, at) }
}

// Each record that the search has met still has a lead, or else no donor left to reach.
spec fn Search.covers(
  self,
  shares: Shares,
  distance: pure fn([Value?], [Value]) -> F64?,
  is_valid: pure fn([Value]) -> Bool,
) -> Bool {
  every at in 0..shares.picks.size {
    if @has_met(shares, at) {
      @has_lead(at) or shares.pool.is_enclosed(shares.records, @marks, at, distance, is_valid)
    }
  }
}

// No record that the search has met has an open donor.
spec fn Search.is_exhausted(
  self,
  shares: Shares,
  distance: pure fn([Value?], [Value]) -> F64?,
  is_valid: pure fn([Value]) -> Bool,
) -> Bool {
  every at in 0..shares.picks.size {
    if @has_met(shares, at) {
      shares.pool.is_enclosed(shares.records, @marks, at, distance, is_valid)
    }
  }
}

// A search that finds no chain has reached all that another for the same record did, as far as the
// other's first `count` moves. So the other found no chain either.
proof fn reaches_as_far(
  shares: Shares,
  other: Search,
  failed: Search,
  count: Int,
  distance: pure fn([Value?], [Value]) -> F64?,
  is_valid: pure fn([Value]) -> Bool,
) {
  require other.is_sound(shares, distance, is_valid) and failed.is_sound(shares, distance, is_valid)
  require other.stranded == failed.stranded and have_same_stuck(other.marks, failed.marks)
  require failed.is_exhausted(shares, distance, is_valid) and 0 <= count <= other.moves.size
  claim every index in 0..count { failed.marks[other.moves[index].pick.donor] is :reached }

  if count > 0 {
    reaches_as_far(shares, other, failed, count - 1, distance, is_valid)

    // The mover is the stranded record, or holds the donor of an earlier move, which was reached.
    prove failed.has_met(shares, other.moves[count - 1].mover)
  }
}

// ## Why a search ends

// Each move reaches a new donor, so this stays the same as the search goes on.
spec fn Search.most_moves(self) -> Int { @moves.size + @marks.count(mark => mark is :open) }

// A lead that's postponed comes back longer, so that can only happen so often.
spec fn Lead.patience(self) -> Int { max_length + 1 - @length }

spec fn Search.patience(self) -> Int { @all_leads().sum(lead => lead.patience()) }
