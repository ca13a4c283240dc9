// Filling the records that the turns left stranded, by moving filled records to other donors.

part of hotdeck

// A record could take this donor. `previous` is the position of the move that wants the donor it
// would give up, and is none for the stranded record, which has no donor.
data Move { mover: Size, pick: Pick, previous: Size? }

// `moves` has one move to each donor that this search has reached, all of which are used up.
type Search {
  stranded: Size,
  moves: List<Move> = [],
  is_reached: List<Bool>,
  is_dead: ProofOnly<List<Bool>>,  // What `is_reached` was when it began.
}

// Returns the donors that no chain can free, which are the proof that no more can be filled.
fn Shares.fill_stranded(
  edit self,
  distance: pure fn([Value?], [Value]) -> F64?,
  is_valid: pure fn([Value]) -> Bool,
) -> ProofOnly<List<Bool>> {
  proved require @is_fair(distance, is_valid)
  claim @is_fair(distance, is_valid) and @follows(old self)
  claim @is_dead_end(result, @records.size, distance, is_valid)

  var is_reached = List.filled(@records.size, false)
  for at in 0..@records.size {
    invariant is_reached.size == @records.size
    invariant @is_fair(distance, is_valid) and @follows(old self)
    invariant @is_dead_end(is_reached, at, distance, is_valid)

    if @is_unfilled(at) {
      is_reached = @fill_by_chain(at, is_reached, distance, is_valid)
    }
  }

  proof_only(is_reached)
}

// If a search finds no chain, no later one can go through the donors that it reached. Those stay
// marked in the result, or else each record that can't be filled would search them all again.
fn Shares.fill_by_chain(
  edit self,
  stranded: Size,
  take is_reached: List<Bool>,
  distance: pure fn([Value?], [Value]) -> F64?,
  is_valid: pure fn([Value]) -> Bool,
) -> List<Bool> {
  require stranded < @records.size and is_reached.size == @records.size
  proved require @is_unfilled(stranded) and @is_fair(distance, is_valid)
  proved require @is_dead_end(is_reached, stranded, distance, is_valid)
  claim result.size == @records.size
  claim @is_fair(distance, is_valid) and @follows(old self)
  claim @is_dead_end(result, stranded + 1, distance, is_valid)

  var search = Search { stranded, is_dead: proof_only(is_reached), is_reached }
  if @find_chain(edit search, distance, is_valid) is some(last) {
    @make_moves(search, last)
    search.unmark()
  }

  search.is_reached
}

fn Search.unmark(edit self) {
  require @moves.all(move => move.pick.donor < @is_reached.size)
  proved require @marks_its_moves()
  claim @is_reached == @is_dead

  for move in @moves {
    invariant every donor in 0..@is_reached.size {
      if @is_reached[donor] { (old @is_reached)[donor] } else { not @is_dead[donor] }
    }

    @is_reached[move.pick.donor] = false
  }
}

// Only the last move spends a use. Each of the others takes over the one that was just given up.
fn Shares.make_moves(edit self, search: Search, last: Move) {
  require search.moves.all(move => move.is_in_range(@pool, search.moves.size))
  require last.is_in_range(@pool, search.moves.size) and @uses_left[last.pick.donor] > 0
  proved require search.stranded < @picks.size and @picks[search.stranded] is none
  proved require search.is_tree(@picks) and search.displaces(last.mover, last.previous, @picks)
  proved require search.marks_its_moves()
  proved require @may_move(last.mover) and every move in search.moves { @may_move(move.mover) }
  claim @follows(old self) and @picks[search.stranded] is not none
  claim search.explains(@picks, old @picks, last)

  @give(last.mover, last.pick)
  var next = last.previous
  while next is some(position) {
    invariant if next is some(i) {
      i < search.moves.size and every j in 0..=i {
        identical(@picks[search.moves[j].mover], (old @picks)[search.moves[j].mover])
      }
    }

    invariant every donor in 0..@picks.size {
      @uses_left[donor]
          + times_picked(@picks, donor)
          + Int(next is some(i) and search.moves[i].pick.donor == donor)
        == (old @uses_left)[donor] + times_picked(old @picks, donor)
    }

    decreases if next is some(i) { i + 1 } else { 0 }

    move = search.moves[position]
    @assign(move.mover, move.pick)
    next = move.previous
  }
}

fn Move.is_in_range(self, pool: Pool, move_count: Size) -> Bool {
  @mover < pool.donors.size
    and is_donor(pool.donors, @pick.donor, pool.width)
    and if @previous is some(previous) { previous < move_count } else { true }
}

// Searches breadth first, and returns the last move of a shortest chain.
fn Shares.find_chain(
  self,
  edit search: Search,
  distance: pure fn([Value?], [Value]) -> F64?,
  is_valid: pure fn([Value]) -> Bool,
) -> Move? {
  require search.stranded < @records.size
  require search.is_reached.size == @records.size and search.moves.is_empty()
  proved require search.is_sound(self, distance, is_valid) and @is_fair(distance, is_valid)
  proved require @may_move(search.stranded)
  claim search.moves.all(move => move.is_in_range(@pool, search.moves.size))
  claim if result is some(last) {
    last.is_in_range(@pool, search.moves.size) and @uses_left[last.pick.donor] > 0
  }

  claim search.is_sound(self, distance, is_valid)
  claim if result is some(last) {
    search.displaces(last.mover, last.previous, @picks)
      and @may_move(last.mover)
      and @pool.is_fair_pick(@records, @uses_left, last.mover, last.pick, distance, is_valid)
  } else {
    search.has_tried(self, search.moves.size, distance, is_valid)
  }

  if @try_to_move(search.stranded, none, edit search, distance, is_valid) is some(last) {
    return last
  }

  var next: Size = 0
  while next < search.moves.size {
    // Once `next` catches up, no record that the search has met can leave the reached donors.
    invariant search.has_tried(self, next, distance, is_valid)
    decreases search.most_moves() - next

    if @try_to_free(next, edit search, distance, is_valid) is some(last) { return last }
    next += 1
  }

  none
}

// Tries to move each of the records that hold the donor which this move wants, unless it was
// chosen for them.
fn Shares.try_to_free(
  self,
  position: Size,
  edit search: Search,
  distance: pure fn([Value?], [Value]) -> F64?,
  is_valid: pure fn([Value]) -> Bool,
) -> Move? {
  require position < search.moves.size and search.is_reached.size == @records.size
  require search.moves.all(move => move.is_in_range(@pool, search.moves.size))
  proved require search.is_sound(self, distance, is_valid)
  proved require search.has_tried(self, position, distance, is_valid)
    and @is_fair(distance, is_valid)
  claim search.moves.all(move => move.is_in_range(@pool, search.moves.size))
  claim if result is some(last) {
    last.is_in_range(@pool, search.moves.size) and @uses_left[last.pick.donor] > 0
  }

  claim search.is_sound(self, distance, is_valid) and search.extends(old search)
  claim if result is some(last) {
    search.displaces(last.mover, last.previous, @picks)
      and @may_move(last.mover)
      and @pool.is_fair_pick(@records, @uses_left, last.mover, last.pick, distance, is_valid)
  } else {
    search.has_tried(self, position + 1, distance, is_valid)
  }

  borrowers = @borrowers[search.moves[position].pick.donor]
  for count, borrower in borrowers {
    invariant position < search.moves.size
    invariant search.is_sound(self, distance, is_valid) and search.extends(old search)
    invariant every i in 0..count {
      @is_chosen[borrowers[i]]
        or @pool.is_enclosed(@records, search.is_reached, borrowers[i], distance, is_valid)
    }

    if @is_chosen[borrower] { continue }
    if @try_to_move(borrower, position, edit search, distance, is_valid) is some(last) {
      return last
    }
  }

  none
}

// Returns the record's move to its best donor with a use left. Until it finds one, it adds a move
// to each used-up donor that would do and hasn't been reached, the best first.
fn Shares.try_to_move(
  self,
  mover: Size,
  previous: Size?,
  edit search: Search,
  distance: pure fn([Value?], [Value]) -> F64?,
  is_valid: pure fn([Value]) -> Bool,
) -> Move? {
  require mover < @records.size and search.is_reached.size == @records.size
  require if previous is some(position) { position < search.moves.size } else { true }
  require search.moves.all(move => move.is_in_range(@pool, search.moves.size))
  proved require search.is_sound(self, distance, is_valid)
  proved require search.displaces(mover, previous, @picks) and has_gap(@records[mover])
  proved require @may_move(mover)
  claim search.moves.size >= old search.moves.size
  claim search.moves.all(move => move.is_in_range(@pool, search.moves.size))
  claim if result is some(last) {
    last.is_in_range(@pool, search.moves.size) and @uses_left[last.pick.donor] > 0
  }

  claim search.is_sound(self, distance, is_valid) and search.extends(old search)
  claim if result is some(last) {
    search.displaces(last.mover, last.previous, @picks)
      and @may_move(last.mover)
      and @pool.is_fair_pick(@records, @uses_left, last.mover, last.pick, distance, is_valid)
  } else {
    @pool.is_enclosed(@records, search.is_reached, mover, distance, is_valid)
  }

  for level in 0..@pool.levels.size {
    invariant search.is_sound(self, distance, is_valid) and search.extends(old search)
    invariant every earlier in 0..level {
      every donor in 0..@records.size {
        if offer_at(@records, @pool.groupings(), mover, earlier, donor, distance, is_valid)
            is not none {
          search.is_reached[donor]
        }
      }
    }

    offers = @offers(mover, level, search.is_reached, distance, is_valid)
    left = offers.filter(offered => @uses_left[offered.donor] > 0)
    best = @fairest(mover, left, is_valid)
    proof nearest_is_fair(self, best, left, mover, level, distance, is_valid)
    if best is some(chosen) {
      pick = Pick { donor: chosen.donor, level, distance: chosen.distance }
      return Move { mover, pick, previous }
    }

    search.add_moves(mover, previous, level, offers, @pool, @seed)
  }

  none
}

fn Search.add_moves(
  edit self,
  mover: Size,
  previous: Size?,
  level: Size,
  offers: [Candidate],
  pool: Pool,
  seed: Int,
) {
  require @is_reached.size == pool.donors.size and mover < pool.donors.size
  require offers.all(offered => is_donor(pool.donors, offered.donor, pool.width))
  require if previous is some(position) { position < @moves.size } else { true }
  require @moves.all(move => move.is_in_range(pool, @moves.size))
  proved require @marks_its_moves() and are_in_order(offers)
  proved require every offered in offers { not @is_reached[offered.donor] }
  claim @moves.size >= old @moves.size and @moves.all(move => move.is_in_range(pool, @moves.size))
  claim @marks_its_moves() and @extends(old self)
  claim @adds_only(old self, mover, previous, level, offers)
  claim every i in 0..offers.size { @is_reached[offers[i].donor] }

  ranks = offers.map(offered => (offered.distance, lot(seed, mover, offered.donor)))
  order = ranks.sorted_indexes((a, b) => a < b)
  for count, position in order {
    invariant every i in 0..order.size { @is_reached[offers[order[i]].donor] == (i < count) }

    pick = Pick { donor: offers[position].donor, level, distance: offers[position].distance }
    @moves.push(Move { mover, pick, previous })
    @is_reached[pick.donor] = true
  }
}

// The donors in the group that would do and haven't been reached. Here a NaN only rules one out.
fn Shares.offers(
  self,
  at: Size,
  level: Size,
  is_reached: [Bool],
  distance: pure fn([Value?], [Value]) -> F64?,
  is_valid: pure fn([Value]) -> Bool,
) -> List<Candidate> {
  require at < @records.size and level < @pool.levels.size and is_reached.size == @records.size
  proved require has_gap(@records[at])
  claim result.all(found => is_donor(@pool.donors, found.donor, @pool.width))
  claim are_in_order(result)
  claim every found in result {
    not is_reached[found.donor]
      and @pool.would_pass(@records[at], found.donor, is_valid)
      and offer_at(@records, @pool.groupings(), at, level, found.donor, distance, is_valid)
        == some(found.distance)
  }

  claim every donor in 0..@records.size {
    if not is_reached[donor]
        and offer_at(@records, @pool.groupings(), at, level, donor, distance, is_valid)
          is not none {
      any found in result { found.donor == donor }
    }
  }

  proof lists_the_offers(@pool, @records, at, level, distance, is_valid)
  record = @records[at]
  var offers = List<Candidate>(), draft = Draft.new(record)
  group = @pool.levels[level].donors_for(record)
  for count, donor in group {
    invariant every found in offers { count > 0 and found.donor <= group[count - 1] }
    invariant every i in 0..count {
      if not is_reached[group[i]] and @pool.would_lend(record, group[i], distance, is_valid) {
        any found in offers { found.donor == group[i] }
      }
    }

    if is_reached[donor] { continue }
    measured = distance(record, @pool.values_of(donor)) else continue
    if measured.is_nan() or not draft.passes_with(@pool.values_of(donor), is_valid) { continue }
    offers.push(Candidate { donor, distance: measured })
  }

  offers
}
