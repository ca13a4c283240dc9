// Filling the records that the turns left stranded, by moving filled records to other donors.
//
// In a *chain*, the stranded record takes over a used-up donor, the record that it displaces takes
// over another, and so on, until the last takes a donor that has a use left. Each step is a *move*.
//
// A search (search.stet) plans moves without making any. It keeps *leads* (leads.stet), which are
// the records that it has still to try, and the first is the stranded record. It takes a lead with
// the shortest possible chain, and goes through that record's groups:
// - If a donor with a use left would do, that's the last move. Each move points to the one before
//   it, so the last gives the whole chain.
// - Otherwise it adds a move to each donor that would do, and marks that donor as *reached* so that
//   it's tried only once. The records that the donor fills become leads, unless they were chosen.
// If the leads run out, there's no chain.
//
// Two things carry over from one search to the next, so that it needn't start from nothing:
// - The donors that a failed search reached are *stuck*. No later chain can free them, so no later
//   search tries them. They're also why no more records can be filled (most_filled.stet).
// - Each donor has a *floor* (floors.stet), which is a lower bound on the rest of any chain through
//   it. A move that the floor shows to be too long is left out for now, and its lead is *postponed*
//   until the shorter chains have been tried.
//
// A record that can be filled takes two searches. The first finds how short its chain can be, but
// may not meet the best of those chains first, since postponing takes moves out of order. It raises
// the floors, so that the second tries only chains that short, depth first and the best donor
// first. The first chain that the second meets is the one that README.md promises, and it's made.

part of hotdeck

// Returns which donors are stuck, which is the proof that no more records can be filled.
fn Shares.fill_stranded(
  edit self,
  distance: pure fn([Value?], [Value]) -> F64?,
  is_valid: pure fn([Value]) -> Bool,
) -> ProofOnly<List<Mark>> {
  proved require @is_fair(distance, is_valid)
  claim @is_fair(distance, is_valid) and @follows(old self)
  claim @are_stuck(result, @records.size, distance, is_valid)

  var marks = List.filled(@records.size, Mark.open), floors = List.filled(@records.size, Size(0))
  for at in 0..@records.size {
    invariant marks.size == @records.size and floors.size == @records.size
    invariant @is_fair(distance, is_valid) and @follows(old self)
    invariant @are_stuck(marks, at, distance, is_valid)

    if @is_unfilled(at) {
      marks = @fill_by_chain(at, marks, edit floors, distance, is_valid)
    }
  }

  proof_only(marks)
}

// Fills the record if any chain can, and returns the marks for the next one.
fn Shares.fill_by_chain(
  edit self,
  stranded: Size,
  take marks: List<Mark>,
  edit floors: [Size],
  distance: pure fn([Value?], [Value]) -> F64?,
  is_valid: pure fn([Value]) -> Bool,
) -> List<Mark> {
  require stranded < @records.size and marks.size == @records.size
  require floors.size == @records.size
  proved require @is_unfilled(stranded) and @is_fair(distance, is_valid)
  proved require @are_stuck(marks, stranded, distance, is_valid)
  claim result.size == @records.size
  claim @is_fair(distance, is_valid) and @follows(old self)
  claim @are_stuck(result, stranded + 1, distance, is_valid)

  var first = Search { stranded, marks }
  shortest = @find_chain(edit first, floors, distance, is_valid) else return first.end(:stuck)
  raise_to_shortest(edit floors, first.moves, shortest)
  spec tried = first

  // The second search can't fail, since floors only change the order of the same moves. It has an
  // `else` because that takes claims to prove, so `never` would leave importers a possible panic.
  var second = Search { stranded, marks: first.end(:open) }
  found = @find_chain(edit second, floors, distance, is_valid)
  prove found is not none by {
    if found is none {
      reaches_as_far(self, tried, second, tried.moves.size, distance, is_valid)
    }
  }

  best = found else return second.end(:stuck)
  raise_abandoned(edit floors, second.moves, best)
  @make_moves(second, best)
  second.end(:open)
}

// Only the last move spends a use. Each of the others takes over the one that was just given up.
fn Shares.make_moves(edit self, search: Search, last: Move) {
  require search.moves.all(move => move.is_in_range(@pool, search.moves.size))
  require last.is_in_range(@pool, search.moves.size) and @uses_left[last.pick.donor] > 0
  proved require search.stranded < @picks.size and @picks[search.stranded] is none
  proved require search.is_tree(@picks) and search.displaces(last.mover, last.previous, @picks)
  proved require search.marks_its_moves()
  proved require @may_move(last.mover) and every move in search.moves { @may_move(move.mover) }
  claim @follows(old self) and @picks[search.stranded] is not none
  claim search.explains(@picks, old @picks, last)

  @give(last.mover, last.pick)
  var next = last.previous
  while next is some(index) {
    invariant if next is some(i) {
      i < search.moves.size and every j in 0..=i {
        identical(@picks[search.moves[j].mover], (old @picks)[search.moves[j].mover])
      }
    }

    invariant every donor in 0..@picks.size {
      @uses_left[donor]
          + times_picked(@picks, donor)
          + Int(next is some(i) and search.moves[i].pick.donor == donor)
        == (old @uses_left)[donor] + times_picked(old @picks, donor)
    }

    decreases if next is some(i) { i + 1 } else { 0 }

    move = search.moves[index]
    @assign(move.mover, move.pick)
    next = move.previous
  }
}
