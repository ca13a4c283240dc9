// One search for a chain. The top of chains.stet tells how it works.

part of hotdeck

// A record could take this donor. `previous` is the index of the move that wants the donor it
// would give up, and is none for the stranded record, which has no donor. `depth` is the number of
// moves that lead to this one.
data Move { mover: Size, pick: Pick, previous: Size?, depth: Size }

// What the searches know about a donor.
type Mark =
  | open     // This search hasn't come to it.
  | reached  // It's used up, and this search has a move to it.
  | stuck    // It's used up, and an earlier search showed that no chain can free it.

// It compares bytes because `self is :open` takes one more instruction. That's 2% of sharing with a
// plain distance, since a search tests the mark of each donor that it comes to.
inline fn Mark.is_open(self) -> Bool { u8(Int(self)) == u8(Int(Mark.open)) }

// `marks` has an item for every record, though only the donors' are used.
type Search {
  stranded: Size,
  moves: List<Move> = [],
  leads: List<Lead> = [],      // These all have the shortest length, and the last is next.
  postponed: List<Lead> = [],  // These are longer.
  marks: List<Mark>,
}

// What came of going through a lead's groups.
type Finding =
  | spare(Pick)              // This is the record's best donor with a use left.
  | used_up(later: Length?)  // It has none. Any moves that were left out are at least this long.

fn Move.is_in_range(self, pool: Pool, move_count: Size) -> Bool {
  @mover < pool.donors.size
    and is_donor(pool.donors, @pick.donor, pool.width)
    and if @previous is some(previous) { previous < move_count } else { true }
}

fn Search.is_in_range(self, pool: Pool) -> Bool {
  @marks.size == pool.donors.size
    and @moves.all(move => move.is_in_range(pool, @moves.size))
    and @leads.all(lead => lead.is_in_range(pool, @moves.size))
    and @postponed.all(lead => lead.is_in_range(pool, @moves.size))
}

// Follows the shortest leads first, as A* does, and returns the last move of a shortest chain.
fn Shares.find_chain(
  self,
  edit search: Search,
  floors: [Size],
  distance: pure fn([Value?], [Value]) -> F64?,
  is_valid: pure fn([Value]) -> Bool,
) -> Move? {
  require search.stranded < @records.size and floors.size == @records.size
  require search.marks.size == @records.size
  require search.moves.is_empty() and search.leads.is_empty() and search.postponed.is_empty()
  proved require search.is_sound(self, distance, is_valid) and @is_fair(distance, is_valid)
  proved require @may_move(search.stranded)
  claim search.is_in_range(@pool)
  claim if result is some(last) {
    last.is_in_range(@pool, search.moves.size) and @uses_left[last.pick.donor] > 0
  }

  claim search.is_sound(self, distance, is_valid) and search.extends(old search)
  claim if result is some(last) {
    search.displaces(last.mover, last.previous, @picks)
      and @may_move(last.mover)
      and @pool.is_fair_pick(@records, @uses_left, last.mover, last.pick, distance, is_valid)
  } else {
    search.is_exhausted(self, distance, is_valid)
  }

  search.leads.push(Lead { mover: search.stranded, previous: none, depth: 0, length: 0 })
  while search.take_lead(@pool) is some(lead) {
    // Once the leads run out, no record that the search has met can leave the reached donors.
    invariant search.covers(self, distance, is_valid)
    invariant search.is_in_range(@pool)
    invariant search.extends(old search)
    invariant search.is_sound(self, distance, is_valid) and search.has_sound_leads(self)
    decreases (search.most_moves() - search.moves.size, search.patience())

    first_new = search.moves.size
    match @reach_donors(lead, edit search, floors, distance, is_valid) {
      :spare(pick) => return lead.move_to(pick)
      :used_up(later) => {
        search.add_leads(first_new, lead, self)
        if later is some(length) { search.postpone(lead, length, @pool) }
      }
    }
  }

  none
}

// Goes through the record's groups in order until one has a donor to spare, and adds a move to each
// used-up donor on the way, unless its chains are longer than the lead's.
fn Shares.reach_donors(
  self,
  lead: Lead,
  edit search: Search,
  floors: [Size],
  distance: pure fn([Value?], [Value]) -> F64?,
  is_valid: pure fn([Value]) -> Bool,
) -> Finding {
  require search.is_in_range(@pool) and lead.is_in_range(@pool, search.moves.size)
  require floors.size == @records.size
  proved require search.is_sound(self, distance, is_valid)
  proved require search.displaces(lead.mover, lead.previous, @picks)
  proved require @may_move(lead.mover) and has_gap(@records[lead.mover])
  claim search.is_in_range(@pool) and search.moves.size >= old search.moves.size
  claim if result is :spare(pick) {
    is_donor(@pool.donors, pick.donor, @pool.width) and @uses_left[pick.donor] > 0
  }

  claim search.is_sound(self, distance, is_valid) and search.extends(old search)
  claim search.patience() == (old search).patience()
  claim match result {
    :spare(pick) => @pool.is_fair_pick(@records, @uses_left, lead.mover, pick, distance, is_valid)
    :used_up(some(length)) => length > lead.length
    :used_up(none) => @pool.is_enclosed(@records, search.marks, lead.mover, distance, is_valid)
  }

  mover = lead.mover
  var later: Length? = none
  for level in 0..@pool.levels.size {
    invariant search.is_sound(self, distance, is_valid) and search.extends(old search)
    invariant @pool.has_none_left(@records, @uses_left, mover, level, distance, is_valid)
    invariant every earlier in 0..level {
      every donor in 0..@records.size {
        if offer_at(@records, @pool.groupings(), mover, earlier, donor, distance, is_valid)
            is not none {
          search.marks[donor] is not :open or (later is not none and not lead.is_due(floors, donor))
        }
      }
    }

    offers = @offers(mover, level, search.marks, distance, is_valid)
    left = offers.filter(offered => @uses_left[offered.donor] > 0)
    best = @fairest(mover, left, is_valid)
    proof nearest_is_fair(self, best, left, mover, level, distance, is_valid)
    if best is some(winner) { return :spare(winner.picked_at(level)) }

    due = lead.due_among(offers, floors, edit later)
    search.add_moves(lead, level, due, @pool, @seed)
  }

  :used_up(later)
}

// Growing each list of offers from nothing costs sharing up to 4%. Twice this room saves less, or
// even costs more, since larger blocks are slower to allocate.
const room_for_offers = 128

// The donors in the group that would do and are still open. Here a NaN only rules one out.
fn Shares.offers(
  self,
  at: Size,
  level: Size,
  marks: [Mark],
  distance: pure fn([Value?], [Value]) -> F64?,
  is_valid: pure fn([Value]) -> Bool,
) -> List<Candidate> {
  require at < @records.size and level < @pool.levels.size and marks.size == @records.size
  proved require has_gap(@records[at])
  claim result.all(found => is_donor(@pool.donors, found.donor, @pool.width))
  claim are_in_order(result)
  claim every found in result {
    marks[found.donor] is :open
      and @pool.would_pass(@records[at], found.donor, is_valid)
      and offer_at(@records, @pool.groupings(), at, level, found.donor, distance, is_valid)
        == some(found.distance)
  }

  claim every donor in 0..@records.size {
    if marks[donor] is :open
        and offer_at(@records, @pool.groupings(), at, level, donor, distance, is_valid)
          is not none {
      any found in result { found.donor == donor }
    }
  }

  proof lists_the_offers(@pool, @records, at, level, distance, is_valid)
  record = @records[at]
  var offers = List<Candidate>(), draft = Draft.new(record)
  group = @pool.levels[level].donors_for(record)
  offers.reserve(room_for_offers)
  for count, donor in group {
    invariant every found in offers { count > 0 and found.donor <= group[count - 1] }
    invariant every i in 0..count {
      if marks[group[i]] is :open and @pool.would_lend(record, group[i], distance, is_valid) {
        any found in offers { found.donor == group[i] }
      }
    }

    if not marks[donor].is_open() { continue }
    measured = draft.offer_from(@pool.values_of(donor), distance, is_valid) else continue
    offers.push(Candidate { donor, distance: measured })
  }

  offers
}

fn Search.add_moves(
  edit self,
  lead: Lead,
  level: Size,
  offers: [Candidate],
  pool: Pool,
  seed: Int,
) {
  require @is_in_range(pool) and lead.is_in_range(pool, @moves.size)
  require offers.all(offered => is_donor(pool.donors, offered.donor, pool.width))
  proved require @marks_its_moves() and are_in_order(offers)
  proved require every offered in offers { @marks[offered.donor] is :open }
  claim @moves.size >= old @moves.size and @is_in_range(pool)
  claim @marks_its_moves() and @extends(old self)
  claim @adds_only(old self, lead.mover, lead.previous, level, offers)
  claim every i in 0..offers.size { @marks[offers[i].donor] is :reached }

  ranks = offers.map(offered => (offered.distance, lot(seed, lead.mover, offered.donor)))
  order = ranks.sorted_indexes((a, b) => a < b)
  for count, index in order {
    invariant every i in 0..order.size {
      @marks[offers[order[i]].donor] == if i < count { Mark.reached } else { Mark.open }
    }

    pick = offers[index].picked_at(level)
    @moves.push(lead.move_to(pick))
    @marks[pick.donor] = :reached
  }
}

// Returns the marks, with `mark` in place of each `:reached`.
fn Search.end(take self, mark: Mark) -> List<Mark> {
  require @moves.all(move => move.pick.donor < @marks.size)
  proved require @marks_its_moves()
  claim result.size == old @marks.size
  claim every donor, before in old @marks {
    result[donor] == if before is :reached { mark } else { before }
  }

  for move in @moves {
    invariant every donor, before in old @marks { before is :reached or @marks[donor] == before }

    @marks[move.pick.donor] = mark
  }

  take @marks
}
