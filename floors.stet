// What earlier searches have learned about how long chains are, so that later ones go straight to
// the end of one.
//
// A used-up donor's floor is a number of records that must be displaced, at the least, to free one
// of its uses, not counting the one that gives it up. Following a shortest chain never makes
// another chain shorter, so a floor stays true. The tests check that, and no proof relies on it: a
// wrong floor could lead to the wrong chain, but could never leave a record unfilled.

part of hotdeck

// No chain was shorter than the one that ends with `last`, so from each donor that the search
// reached, at least the rest of that length is left.
fn raise_to_shortest(edit floors: [Size], moves: [Move], last: Move) {
  require moves.all(move => move.pick.donor < floors.size)

  for move in moves {
    floors[move.pick.donor] = max(floors[move.pick.donor], last.depth - move.depth - 1)
  }
}

// If a search went depth first, the moves that it tried before the chain's own led to none as
// short. They're the ones that come before the chain's move at the same depth.
fn raise_abandoned(edit floors: [Size], moves: [Move], last: Move) {
  require moves.all(move => move.pick.donor < floors.size)

  var link = last
  for index, move in reverse moves {
    if link.previous == some(index) {
      link = move
    } else if move.depth >= link.depth {
      floors[move.pick.donor] = max(floors[move.pick.donor], last.depth - move.depth)
    }
  }
}
