// Filling the records that the turns left stranded, by moving filled records to other donors.

part of hotdeck

// A record could take this donor. `previous` is the position of the move that wants the donor it
// would give up, and is none for the stranded record, which has no donor.
data Move { mover: Size, pick: Pick, previous: Size? }

// `moves` has one move to each donor that this search has reached, all of which are used up.
type Search { moves: List<Move>, is_reached: List<Bool> }

fn Shares.fill_stranded(
  edit self,
  edit rng: random.Rng,
  distance: pure fn([Value?], [Value]) -> F64?,
  is_valid: pure fn([Value]) -> Bool,
) {
  var search = Search { moves: [], is_reached: List.filled(@records.size, false) }
  for at in 0..@records.size {
    if not @is_unfilled(at) { continue }
    search.moves.clear()

    // If a search finds no chain, no later one can go through the donors that it reached. They stay
    // marked, or else each record that can't be filled would search them all again.
    last = @find_chain(at, edit search, edit rng, distance, is_valid) else continue
    for move in search.moves { search.is_reached[move.pick.donor] = false }
    @make_moves(search.moves, last)
  }
}

// Only the last move spends a use. Each of the others takes over the one that was just given up.
fn Shares.make_moves(edit self, moves: [Move], last: Move) {
  require moves.all(move => move.is_in_range(@pool, moves.size))
  require last.is_in_range(@pool, moves.size) and @uses_left[last.pick.donor] > 0

  @give(last.mover, last.pick)
  var move = last
  while move.previous is some(previous) {
    move = moves[previous]
    @assign(move.mover, move.pick)
  }
}

fn Move.is_in_range(self, pool: Pool, move_count: Size) -> Bool {
  @mover < pool.donors.size
    and is_donor(pool.donors, @pick.donor, pool.width)
    and if @previous is some(previous) { previous < move_count } else { true }
}

// Searches breadth first, and returns the last move of a shortest chain.
fn Shares.find_chain(
  self,
  stranded: Size,
  edit search: Search,
  edit rng: random.Rng,
  distance: pure fn([Value?], [Value]) -> F64?,
  is_valid: pure fn([Value]) -> Bool,
) -> Move? {
  require stranded < @records.size
  require search.is_reached.size == @records.size and search.moves.is_empty()
  claim search.moves.all(move => move.is_in_range(@pool, search.moves.size))
  claim if result is some(last) {
    last.is_in_range(@pool, search.moves.size) and @uses_left[last.pick.donor] > 0
  }

  if @try_to_move(stranded, none, edit search, edit rng, distance, is_valid) is some(last) {
    return last
  }

  var next: Size = 0
  while next < search.moves.size {
    invariant search.moves.all(move => move.is_in_range(@pool, search.moves.size))

    donor = search.moves[next].pick.donor
    for borrower in @borrowers[donor] {
      invariant search.moves.all(move => move.is_in_range(@pool, search.moves.size))
      invariant next < search.moves.size

      if @try_to_move(borrower, next, edit search, edit rng, distance, is_valid) is some(last) {
        return last
      }
    }

    next += 1
  }

  none
}

// Returns the record's move to its best donor with a use left. Until it finds one, it adds a move
// to each used-up donor that would do and hasn't been reached, the best first.
fn Shares.try_to_move(
  self,
  mover: Size,
  previous: Size?,
  edit search: Search,
  edit rng: random.Rng,
  distance: pure fn([Value?], [Value]) -> F64?,
  is_valid: pure fn([Value]) -> Bool,
) -> Move? {
  require mover < @records.size and search.is_reached.size == @records.size
  require if previous is some(position) { position < search.moves.size } else { true }
  require search.moves.all(move => move.is_in_range(@pool, search.moves.size))
  claim search.moves.size >= old search.moves.size
  claim search.moves.all(move => move.is_in_range(@pool, search.moves.size))
  claim if result is some(last) {
    last.is_in_range(@pool, search.moves.size) and @uses_left[last.pick.donor] > 0
  }

  record = @records[mover]
  for level, groups in @pool.levels {
    offers = @pool.offers(record, groups.donors_for(record), search.is_reached, distance, is_valid)
    left = offers.filter(offered => @uses_left[offered.donor] > 0)
    if @fairest(record, left, edit rng, is_valid) is some(chosen) {
      pick = Pick { donor: chosen.donor, level, distance: chosen.distance }
      return Move { mover, pick, previous }
    }

    for position in offers.sorted_indexes((a, b) => a.distance < b.distance) {
      offered = offers[position]
      pick = Pick { donor: offered.donor, level, distance: offered.distance }
      search.moves.push(Move { mover, pick, previous })
      search.is_reached[pick.donor] = true
    }
  }

  none
}

// The donors in the group that would do and haven't been reached. Here a NaN only rules one out.
fn Pool.offers(
  self,
  record: [Value?],
  group: [Size],
  is_reached: [Bool],
  distance: pure fn([Value?], [Value]) -> F64?,
  is_valid: pure fn([Value]) -> Bool,
) -> List<Candidate> {
  require is_reached.size == @donors.size
    and group.all(donor => is_donor(@donors, donor, record.size))
  claim result.all(found => is_donor(@donors, found.donor, record.size))

  var offers = List<Candidate>()
  for donor in group {
    if is_reached[donor] { continue }
    measured = distance(record, @values_of(donor)) else continue
    if measured.is_nan() or not @passes(record, donor, is_valid) { continue }
    offers.push(Candidate { donor, distance: measured })
  }

  offers
}
