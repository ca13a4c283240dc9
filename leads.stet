// The order in which the search for a chain tries to move records.

part of hotdeck

// A depth and a floor are Sizes, which go up to 1 << 56, so `length_with` never comes near this.
const max_length = 1 << 58

// How many records a chain displaces.
type Length = Int where 0 <= it <= max_length

// A record that the search has still to try to move, with `previous` and `depth` as in a Move. No
// chain that's left to try through it is shorter than `length`.
data Lead { mover: Size, previous: Size?, depth: Size, length: Length }

fn Lead.is_in_range(self, pool: Pool, move_count: Size) -> Bool {
  @mover < pool.donors.size
    and @depth <= move_count
    and if @previous is some(previous) { previous < move_count } else { true }
}

inline fn Lead.move_to(self, pick: Pick) -> Move {
  Move { mover: @mover, pick, previous: @previous, depth: @depth }
}

// No chain in which the lead's record takes this donor is any shorter.
fn Lead.length_with(self, floors: [Size], donor: Size) -> Length {
  require donor < floors.size

  @depth + 1 + floors[donor]
}

// Returns the offers that might give a chain of this lead's length. It lowers `later` to the least
// length that one of the others might give.
fn Lead.due_among(
  self,
  offers: [Candidate],
  floors: [Size],
  edit later: Length?,
) -> List<Candidate> {
  require offers.all(offered => offered.donor < floors.size)
  proved require are_in_order(offers) and if later is some(length) { length > @length }
  claim result.all(due => offers.any(offered => offered.donor == due.donor))
  claim are_in_order(result) and every due in result {
    @is_due(floors, due.donor) and any offered in offers { identical(offered, due) }
  }

  claim if later is some(length) { length > @length } else { old later is none }
  claim every offered in offers {
    if @is_due(floors, offered.donor) {
      any due in result { due.donor == offered.donor }
    } else {
      later is not none
    }
  }

  var due = List<Candidate>()
  for offered in offers {
    length = @length_with(floors, offered.donor)
    if length <= @length { due.push(offered) } else { later = min(later else length, length) }
  }

  due
}

// Returns the newest of the shortest leads, so among those of one length the search is depth first.
fn Search.take_lead(edit self, pool: Pool) -> Lead? {
  require @is_in_range(pool)
  claim @is_in_range(pool)
  claim if result is some(lead) { lead.is_in_range(pool, @moves.size) }
  claim every held in @all_leads() { (old self).all_leads().has(held) }
  claim if result is some(lead) {
    (old self).all_leads().has(lead) and @patience() == (old self).patience() - lead.patience()
  }

  claim every at: Size {
    if (old self).has_lead(at) { result is some(lead) and (at == lead.mover or @has_lead(at)) }
  }

  if @leads.is_empty() {
    shortest = try @postponed.map(lead => lead.length).min()
    @leads = @postponed.filter(lead => lead.length == shortest)
    @postponed.retain(lead => lead.length != shortest)
    prove is_permutation(@postponed + @leads, old @postponed)
    proof permutation_sum(@postponed + @leads, old @postponed, lead => lead.patience())
    prove @patience() == (old self).patience()
  }

  @leads.pop()
}

// Puts back a lead that was taken, to be tried again once no other is shorter than `length`.
fn Search.postpone(edit self, lead: Lead, length: Length, pool: Pool) {
  require @is_in_range(pool) and lead.is_in_range(pool, @moves.size)
  proved require length > lead.length
  claim @is_in_range(pool)
  claim @patience() < (old self).patience() + lead.patience()

  @postponed.push(Lead { ..lead, length })
}

// Adds a lead for each record that the moves from `first` on would displace, unless its donor was
// chosen. The best donor's oldest borrower goes on top. Those moves all came from `source`.
fn Search.add_leads(edit self, first: Size, source: Lead, shares: Shares) {
  require @is_in_range(shares.pool) and source.depth <= first <= @moves.size
  proved require @has_sound_leads(shares)
  claim @is_in_range(shares.pool)
  claim @has_sound_leads(shares)
  claim every at: Size {
    if (old self).has_lead(at) { @has_lead(at) }
  }

  claim every index in first..@moves.size { @has_leads_for(shares, index) }
  claim if first == @moves.size {
    @leads == old @leads and @patience() == (old self).patience()
  }

  for index in reverse first..@moves.size {
    borrowers = shares.borrowers[@moves[index].pick.donor]
    for place, mover in reverse borrowers {
      invariant @is_in_range(shares.pool) and @has_sound_leads(shares)
      invariant every i in place..borrowers.size {
        shares.is_chosen[borrowers[i]] or @has_lead(borrowers[i])
      }

      if shares.is_chosen[mover] { continue }
      @leads.push(Lead { mover, previous: index, depth: source.depth + 1, length: source.length })
    }
  }
}
