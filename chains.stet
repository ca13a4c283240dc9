// Filling the records that the turns left stranded, by moving filled records to other donors.

part of hotdeck

// A record could take this donor. `previous` is the index of the move that wants the donor it
// would give up, and is none for the stranded record, which has no donor. `depth` is the number of
// moves that lead to this one.
data Move { mover: Size, pick: Pick, previous: Size?, depth: Size }

// What the searches know about a donor.
type Mark =
  | open     // This search hasn't come to it.
  | reached  // It's used up, and this search has a move to it.
  | stuck    // It's used up, and an earlier search showed that no chain can free it.

// `moves` has one move to each donor that this search has reached, all of which are used up.
type Search {
  stranded: Size,
  moves: List<Move> = [],
  leads: List<Lead> = [],      // These all have the shortest length, and the last is next.
  postponed: List<Lead> = [],  // These are longer.
  marks: List<Mark>,
}

// Returns which donors are stuck, which is the proof that no more records can be filled.
fn Shares.fill_stranded(
  edit self,
  distance: pure fn([Value?], [Value]) -> F64?,
  is_valid: pure fn([Value]) -> Bool,
) -> ProofOnly<List<Mark>> {
  proved require @is_fair(distance, is_valid)
  claim @is_fair(distance, is_valid) and @follows(old self)
  claim @are_stuck(result, @records.size, distance, is_valid)

  var marks = List.filled(@records.size, Mark.open), floors = List.filled(@records.size, Size(0))
  for at in 0..@records.size {
    invariant marks.size == @records.size and floors.size == @records.size
    invariant @is_fair(distance, is_valid) and @follows(old self)
    invariant @are_stuck(marks, at, distance, is_valid)

    if @is_unfilled(at) {
      marks = @fill_by_chain(at, marks, edit floors, distance, is_valid)
    }
  }

  proof_only(marks)
}

// Fills the record if any chain can, and returns the marks for the next one.
fn Shares.fill_by_chain(
  edit self,
  stranded: Size,
  take marks: List<Mark>,
  edit floors: [Size],
  distance: pure fn([Value?], [Value]) -> F64?,
  is_valid: pure fn([Value]) -> Bool,
) -> List<Mark> {
  require stranded < @records.size and marks.size == @records.size
  require floors.size == @records.size
  proved require @is_unfilled(stranded) and @is_fair(distance, is_valid)
  proved require @are_stuck(marks, stranded, distance, is_valid)
  claim result.size == @records.size
  claim @is_fair(distance, is_valid) and @follows(old self)
  claim @are_stuck(result, stranded + 1, distance, is_valid)

  var first = Search { stranded, marks }
  shortest = @find_chain(edit first, floors, distance, is_valid) else return first.end(:stuck)
  raise_to_shortest(edit floors, first.moves, shortest)
  spec tried = first

  // The second search can't fail, since floors only change the order of the same moves. It has an
  // `else` because that takes claims to prove, so `never` would leave importers a possible panic.
  var second = Search { stranded, marks: first.end(:open) }
  found = @find_chain(edit second, floors, distance, is_valid)
  prove found is not none by {
    if found is none {
      reaches_as_far(self, tried, second, tried.moves.size, distance, is_valid)
    }
  }

  best = found else return second.end(:stuck)
  raise_abandoned(edit floors, second.moves, best)
  @make_moves(second, best)
  second.end(:open)
}

// Returns the marks, with `mark` in place of each `:reached`.
fn Search.end(take self, mark: Mark) -> List<Mark> {
  require @moves.all(move => move.pick.donor < @marks.size)
  proved require @marks_its_moves()
  claim result.size == old @marks.size
  claim every donor, before in old @marks {
    result[donor] == if before is :reached { mark } else { before }
  }

  for count, move in @moves {
    invariant every index in 0..count { @marks[@moves[index].pick.donor] == mark }
    invariant every donor, before in old @marks { before is :reached or @marks[donor] == before }

    @marks[move.pick.donor] = mark
  }

  take @marks
}

// Only the last move spends a use. Each of the others takes over the one that was just given up.
fn Shares.make_moves(edit self, search: Search, last: Move) {
  require search.moves.all(move => move.is_in_range(@pool, search.moves.size))
  require last.is_in_range(@pool, search.moves.size) and @uses_left[last.pick.donor] > 0
  proved require search.stranded < @picks.size and @picks[search.stranded] is none
  proved require search.is_tree(@picks) and search.displaces(last.mover, last.previous, @picks)
  proved require search.marks_its_moves()
  proved require @may_move(last.mover) and every move in search.moves { @may_move(move.mover) }
  claim @follows(old self) and @picks[search.stranded] is not none
  claim search.explains(@picks, old @picks, last)

  @give(last.mover, last.pick)
  var next = last.previous
  while next is some(index) {
    invariant if next is some(i) {
      i < search.moves.size and every j in 0..=i {
        identical(@picks[search.moves[j].mover], (old @picks)[search.moves[j].mover])
      }
    }

    invariant every donor in 0..@picks.size {
      @uses_left[donor]
          + times_picked(@picks, donor)
          + Int(next is some(i) and search.moves[i].pick.donor == donor)
        == (old @uses_left)[donor] + times_picked(old @picks, donor)
    }

    decreases if next is some(i) { i + 1 } else { 0 }

    move = search.moves[index]
    @assign(move.mover, move.pick)
    next = move.previous
  }
}

fn Move.is_in_range(self, pool: Pool, move_count: Size) -> Bool {
  @mover < pool.donors.size
    and is_donor(pool.donors, @pick.donor, pool.width)
    and if @previous is some(previous) { previous < move_count } else { true }
}

fn Search.is_in_range(self, pool: Pool) -> Bool {
  @marks.size == pool.donors.size
    and @moves.all(move => move.is_in_range(pool, @moves.size))
    and @leads.all(lead => lead.is_in_range(pool, @moves.size))
    and @postponed.all(lead => lead.is_in_range(pool, @moves.size))
}

// Follows the shortest leads first, as A* does, and returns the last move of a shortest chain.
fn Shares.find_chain(
  self,
  edit search: Search,
  floors: [Size],
  distance: pure fn([Value?], [Value]) -> F64?,
  is_valid: pure fn([Value]) -> Bool,
) -> Move? {
  require search.stranded < @records.size and floors.size == @records.size
  require search.marks.size == @records.size
  require search.moves.is_empty() and search.leads.is_empty() and search.postponed.is_empty()
  proved require search.is_sound(self, distance, is_valid) and @is_fair(distance, is_valid)
  proved require @may_move(search.stranded)
  claim search.is_in_range(@pool)
  claim if result is some(last) {
    last.is_in_range(@pool, search.moves.size) and @uses_left[last.pick.donor] > 0
  }

  claim search.is_sound(self, distance, is_valid) and search.extends(old search)
  claim if result is some(last) {
    search.displaces(last.mover, last.previous, @picks)
      and @may_move(last.mover)
      and @pool.is_fair_pick(@records, @uses_left, last.mover, last.pick, distance, is_valid)
  } else {
    search.is_exhausted(self, distance, is_valid)
  }

  search.leads.push(Lead { mover: search.stranded, previous: none, depth: 0, length: 0 })
  while search.take_lead(@pool) is some(lead) {
    // Once the leads run out, no record that the search has met can leave the reached donors.
    invariant search.covers(self, distance, is_valid)
    invariant search.is_in_range(@pool)
    invariant search.extends(old search)
    invariant search.is_sound(self, distance, is_valid) and search.has_sound_leads(self)
    decreases (search.most_moves() - search.moves.size, search.patience())

    if @try_to_move(lead, edit search, floors, distance, is_valid) is some(last) { return last }
  }

  none
}

// Returns the record's move to its best donor with a use left. Until it finds one, it adds a move
// to each used-up donor that would do and hasn't been reached, the best first. Those whose chains
// are longer than the lead's are left for a later lead.
fn Shares.try_to_move(
  self,
  lead: Lead,
  edit search: Search,
  floors: [Size],
  distance: pure fn([Value?], [Value]) -> F64?,
  is_valid: pure fn([Value]) -> Bool,
) -> Move? {
  require search.is_in_range(@pool) and lead.is_in_range(@pool, search.moves.size)
  require floors.size == @records.size
  proved require search.is_sound(self, distance, is_valid) and search.has_sound_leads(self)
  proved require search.displaces(lead.mover, lead.previous, @picks)
  proved require @may_move(lead.mover) and has_gap(@records[lead.mover])
  claim search.is_in_range(@pool)
  claim if result is some(last) {
    last.is_in_range(@pool, search.moves.size) and @uses_left[last.pick.donor] > 0
  }

  claim search.is_sound(self, distance, is_valid) and search.extends(old search)
  claim if result is some(last) {
    search.displaces(last.mover, last.previous, @picks)
      and @may_move(last.mover)
      and @pool.is_fair_pick(@records, @uses_left, last.mover, last.pick, distance, is_valid)
  } else {
    search.has_sound_leads(self)
      and search.keeps_up_with(old search, self)
      and (search.has_lead(lead.mover)
        or @pool.is_enclosed(@records, search.marks, lead.mover, distance, is_valid))
      and (search.moves.size > old search.moves.size
        or search.patience() < (old search).patience() + lead.patience())
  }

  mover = lead.mover
  first_new = search.moves.size
  var later: Length? = none
  for level in 0..@pool.levels.size {
    invariant search.is_sound(self, distance, is_valid) and search.extends(old search)
    invariant @pool.has_none_left(@records, @uses_left, mover, level, distance, is_valid)
    invariant every earlier in 0..level {
      every donor in 0..@records.size {
        if offer_at(@records, @pool.groupings(), mover, earlier, donor, distance, is_valid)
            is not none {
          search.marks[donor] is not :open or (later is not none and not lead.is_due(floors, donor))
        }
      }
    }

    offers = @offers(mover, level, search.marks, distance, is_valid)
    left = offers.filter(offered => @uses_left[offered.donor] > 0)
    best = @fairest(mover, left, is_valid)
    proof nearest_is_fair(self, best, left, mover, level, distance, is_valid)
    if best is some(winner) {
      pick = winner.picked_at(level)
      return Move { mover, pick, previous: lead.previous, depth: lead.depth }
    }

    due = lead.due_among(offers, floors, edit later)
    search.add_moves(lead, level, due, @pool, @seed)
  }

  search.add_leads(first_new, lead, self)
  if later is some(length) { search.postponed.push(Lead { ..lead, length }) }
  none
}

fn Search.add_moves(
  edit self,
  lead: Lead,
  level: Size,
  offers: [Candidate],
  pool: Pool,
  seed: Int,
) {
  require @is_in_range(pool) and lead.is_in_range(pool, @moves.size)
  require offers.all(offered => is_donor(pool.donors, offered.donor, pool.width))
  proved require @marks_its_moves() and are_in_order(offers)
  proved require every offered in offers { @marks[offered.donor] is :open }
  claim @moves.size >= old @moves.size and @is_in_range(pool)
  claim @marks_its_moves() and @extends(old self)
  claim @adds_only(old self, lead.mover, lead.previous, level, offers)
  claim every i in 0..offers.size { @marks[offers[i].donor] is :reached }

  ranks = offers.map(offered => (offered.distance, lot(seed, lead.mover, offered.donor)))
  order = ranks.sorted_indexes((a, b) => a < b)
  for count, index in order {
    invariant every i in 0..order.size {
      @marks[offers[order[i]].donor] == if i < count { Mark.reached } else { Mark.open }
    }

    pick = offers[index].picked_at(level)
    @moves.push(Move { mover: lead.mover, pick, previous: lead.previous, depth: lead.depth })
    @marks[pick.donor] = :reached
  }
}

// The donors in the group that would do and are still open. Here a NaN only rules one out.
fn Shares.offers(
  self,
  at: Size,
  level: Size,
  marks: [Mark],
  distance: pure fn([Value?], [Value]) -> F64?,
  is_valid: pure fn([Value]) -> Bool,
) -> List<Candidate> {
  require at < @records.size and level < @pool.levels.size and marks.size == @records.size
  proved require has_gap(@records[at])
  claim result.all(found => is_donor(@pool.donors, found.donor, @pool.width))
  claim are_in_order(result)
  claim every found in result {
    marks[found.donor] is :open
      and @pool.would_pass(@records[at], found.donor, is_valid)
      and offer_at(@records, @pool.groupings(), at, level, found.donor, distance, is_valid)
        == some(found.distance)
  }

  claim every donor in 0..@records.size {
    if marks[donor] is :open
        and offer_at(@records, @pool.groupings(), at, level, donor, distance, is_valid)
          is not none {
      any found in result { found.donor == donor }
    }
  }

  proof lists_the_offers(@pool, @records, at, level, distance, is_valid)
  record = @records[at]
  var offers = List<Candidate>(), draft = Draft.new(record)
  group = @pool.levels[level].donors_for(record)
  for count, donor in group {
    invariant every found in offers { count > 0 and found.donor <= group[count - 1] }
    invariant every i in 0..count {
      if marks[group[i]] is :open and @pool.would_lend(record, group[i], distance, is_valid) {
        any found in offers { found.donor == group[i] }
      }
    }

    if marks[donor] is not :open { continue }
    measured = draft.offer_from(@pool.values_of(donor), distance, is_valid) else continue
    offers.push(Candidate { donor, distance: measured })
  }

  offers
}
