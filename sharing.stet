// Sharing the donors out, so that a record's or a donor's place in the input matters less.

part of hotdeck

// Who has which donor so far. Each list has an item for every record, and `borrowers` has the
// records that a donor fills. As on Pool, the `where` is why no lookup needs a guard.
type Shares {
  records: [List<Value?>],
  pool: Pool,
  picks: List<Pick?>,
  uses_left: List<Size>,
  borrowers: List<List<Size>>,
}
  where pool.donors.size == records.size and picks.size == records.size,
    uses_left.size == records.size and borrowers.size == records.size,
    records.all(record => record.size == pool.width),
    borrowers.all(filled => filled.all(at => at < records.size)),
    picks.all(held => if held is some(pick) {
      is_donor(pool.donors, pick.donor, pool.width)
    } else {
      true
    })

fn share_out(
  records: [List<Value?>],
  take pool: Pool,
  take uses_left: List<Size>,
  seed: Int,
  distance: pure fn([Value?], [Value]) -> F64?,
  is_valid: pure fn([Value]) -> Bool,
) -> List<Outcome> fails Problem {
  require pool.donors.size == records.size and uses_left.size == records.size
  require records.all(record => record.size == pool.width)

  picks: List<Pick?> = List.filled(records.size, none)
  borrowers = records.map(_ => List<Size>())
  var shares = Shares { records, pool, picks, uses_left, borrowers }, rng = random.new(seed)
  shares.take_turns(edit rng, distance, is_valid)
  shares.fill_stranded(edit rng, distance, is_valid)
  List.filled_by(shares.records.size, at => shares.outcome_for(at, distance, is_valid))
}

// Every record that's still unfilled has a turn at one grouping, before any tries the next.
fn Shares.take_turns(
  edit self,
  edit rng: random.Rng,
  distance: pure fn([Value?], [Value]) -> F64?,
  is_valid: pure fn([Value]) -> Bool,
) fails Problem {
  for level in 0..@pool.levels.size {
    for at in 0..@records.size {
      if not @is_unfilled(at) { continue }
      record = @records[at]
      group = @pool.levels[level].donors_for(record)
      candidates = @pool.candidates(at, record, group, @uses_left, distance)
      chosen = @fairest(record, candidates, edit rng, is_valid) else continue
      @give(at, Pick { donor: chosen.donor, level, distance: chosen.distance })
    }
  }
}

fn Shares.is_unfilled(self, at: Size) -> Bool {
  require at < @records.size

  @pool.donors[at] is none and @picks[at] is none
}

fn Shares.give(edit self, at: Size, pick: Pick) {
  require at < @records.size and is_donor(@pool.donors, pick.donor, @pool.width)
  require @uses_left[pick.donor] > 0

  @uses_left[pick.donor] -= 1
  @assign(at, pick)
}

// Sets the record's donor, and leaves it to the caller to count the uses.
fn Shares.assign(edit self, at: Size, pick: Pick) {
  require at < @records.size and is_donor(@pool.donors, pick.donor, @pool.width)

  if @picks[at] is some(former) { @borrowers[former.donor].retain(borrower => borrower != at) }
  @picks[at] = pick
  @borrowers[pick.donor].push(at)
}

// Of the nearest candidates that pass the check, draws one of those that fill the fewest records.
fn Shares.fairest(
  self,
  record: [Value?],
  candidates: [Candidate],
  edit rng: random.Rng,
  is_valid: pure fn([Value]) -> Bool,
) -> Candidate? {
  require candidates.all(candidate => is_donor(@pool.donors, candidate.donor, record.size))
  proved require every candidate in candidates { not candidate.distance.is_nan() }
  proved require are_in_order(candidates)
  claim if result is some(chosen) { candidates.any(candidate => candidate.donor == chosen.donor) }

  nearest = try @pool.nearest_passing(record, candidates, is_valid)
  var tied: List<Candidate> = [nearest], fewest = @borrowers[nearest.donor].size
  for candidate in candidates {
    if candidate.distance != nearest.distance or candidate.donor == nearest.donor { continue }
    fills = @borrowers[candidate.donor].size
    if fills > fewest or not @pool.passes(record, candidate.donor, is_valid) { continue }
    if fills < fewest { tied.clear() }
    fewest = fills
    tied.push(candidate)
  }

  tied[rng.below(tied.size)]
}

fn Shares.outcome_for(
  self,
  at: Size,
  distance: pure fn([Value?], [Value]) -> F64?,
  is_valid: pure fn([Value]) -> Bool,
) -> Outcome {
  require at < @records.size

  if @pool.donors[at] is some(values) { return :complete(values) }
  record = @records[at]
  if @picks[at] is some(pick) { return :filled(@pool.filled_from(record, pick)) }
  reason = @pool.why_unfilled(record, @uses_left, distance, is_valid)
  :unfilled(Unfilled { values: record, reason })
}
