// The donors, and how both first come and sharing measure a record against them.

part of hotdeck

// `donors` has an item for each record, which is its values if it was given complete. `width` is
// the number of fields. The `where` is why no lookup of a field or a donor needs a guard. A claim
// wouldn't do for that, since it's proved only for the closures that this package passes.
type Pool { width: Size, donors: List<List<Value>?>, levels: List<Groups> }
  where levels.all(groups => donors.is_empty() or groups.fields.all(field => field < width)),
    levels.all(
      groups => groups.members.all(group => group.all(donor => is_donor(donors, donor, width)))
    )

// A donor that the distance doesn't rule out for a record.
data Candidate { donor: Size, distance: F64 }

// The donor that a record gets, whether by a choice, at a turn or in a chain.
data Pick { donor: Size, level: Size, distance: F64 }

fn Candidate.picked_at(self, level: Size) -> Pick {
  claim result.donor == @donor

  Pick { donor: @donor, level, distance: @distance }
}

fn Pool.new(records: [List<Value?>], groupings: [List<Size>]) -> Pool {
  require records.all(record => record.size == records[0].size)
  require records.is_empty()
    or groupings.all(fields => fields.all(field => field < records[0].size))
  proved require are_sound(records)
  claim result.holds(records) and result.groupings() == groupings
  claim result.donors.size == records.size
  claim records.all(record => record.size == result.width)

  donors = records.map(complete_values)
  width = records.first()?.size else 0
  levels = groupings.map(fields => Groups.new(records, donors, width, fields))
  Pool { width, donors, levels }
}

// Returns none if the record has a gap.
fn complete_values(record: [Value?]) -> List<Value>? {
  claim if result is some(values) { is_complete_as(record, values) } else { has_gap(record) }
  claim if result is some(values) { identical(values, values_in(record)) }

  var values = List<Value>()
  for value in record { values.push(try value) }
  values
}

fn is_donor(donors: [List<Value>?], donor: Size, width: Size) -> Bool {
  donor < donors.size and donors[donor] is some(values) and values.size == width
}

fn Pool.are_donors(self, picks: [Pick?]) -> Bool {
  picks.all(held => if held is some(pick) { is_donor(@donors, pick.donor, @width) } else { true })
}

fn Pool.values_of(self, donor: Size) -> [Value] {
  require donor < @donors.size and @donors[donor] is not none
  claim @donors[donor] is some(values) and result.size == values.size

  @donors[donor] else never
}

fn Pool.candidates(
  self,
  at: Size,
  record: [Value?],
  group: [Size],
  uses_left: [Size],
  distance: pure fn([Value?], [Value]) -> F64?,
) -> List<Candidate> fails Problem {
  require uses_left.size == @donors.size
    and group.all(donor => is_donor(@donors, donor, record.size))
  proved require is_rising(group)
  claim if succeeds {
    result.all(found => is_donor(@donors, found.donor, record.size) and uses_left[found.donor] > 0)
  }

  claim succeeds or fails :nan_distance(_, _)
  claim if fails :nan_distance(reported, donor) {
    reported == at and group.has(donor) and @is_left_at_nan(record, donor, uses_left, distance)
  }

  claim if succeeds {
    every donor in group { not @is_left_at_nan(record, donor, uses_left, distance) }
  }

  claim if succeeds { are_in_order(result) }
  claim if succeeds {
    every candidate in result {
      group.has(candidate.donor)
        and candidate.donor < uses_left.size
        and uses_left[candidate.donor] > 0
        and @donors.get(candidate.donor) is some(some(values))
        and distance(record, values) == some(candidate.distance)
    }
  }

  claim if succeeds {
    every donor in group {
      if uses_left.get(donor) != some(0)
          and @donors.get(donor) is some(some(values))
          and distance(record, values) is not none {
        any candidate in result { candidate.donor == donor }
      }
    }
  }

  var candidates = List<Candidate>()
  for donor in group {
    if uses_left[donor] == 0 { continue }
    measured = @measure(at, record, donor, distance) else continue
    candidates.push(Candidate { donor, distance: measured })
  }

  candidates
}

// It's inline for speed, as Draft.offer_from is.
inline fn Pool.measure(
  self,
  at: Size,
  record: [Value?],
  donor: Size,
  distance: pure fn([Value?], [Value]) -> F64?,
) -> F64? fails Problem {
  require is_donor(@donors, donor, record.size)

  measured = try distance(record, @values_of(donor))

  // NaN is neither nearer nor farther than anything, so any pick would be arbitrary.
  if measured.is_nan() { fail :nan_distance(at, donor) }
  measured
}

// A tie goes to the earlier candidate.
fn Pool.nearest_passing(
  self,
  record: [Value?],
  candidates: [Candidate],
  is_valid: pure fn([Value]) -> Bool,
) -> Candidate? {
  require candidates.all(candidate => is_donor(@donors, candidate.donor, record.size))
  proved require every candidate in candidates { not candidate.distance.is_nan() }
  proved require are_in_order(candidates)

  // The second claim implies the first, but only the first is simple enough for callers' guards to
  // use. Without it, `stet add` reports that the package may panic (test/importer.sh).
  claim if result is some(found) { candidates.any(candidate => candidate.donor == found.donor) }
  claim @is_earliest_nearest(result, record, candidates, is_valid)

  // The nearest of all usually passes. Trying it first saves checking a filled record
  // for each candidate that's merely the nearest so far, which in sorted data is half of them.
  nearest = try candidates.min_by(candidate => candidate.distance)
  if @passes(record, nearest.donor, is_valid) { return nearest }

  var best: Candidate? = none, draft = Draft.new(record)
  for candidate in candidates {
    if best is some(held) and held.distance <= candidate.distance { continue }
    if draft.passes_with(@values_of(candidate.donor), is_valid) { best = candidate }
  }

  best
}

// This copies the whole record, so a loop over donors uses a Draft instead.
fn Pool.passes(self, record: [Value?], donor: Size, is_valid: pure fn([Value]) -> Bool) -> Bool {
  require is_donor(@donors, donor, record.size)
  claim result == @would_pass(record, donor, is_valid)

  is_valid(merged(record, @values_of(donor)))
}

fn merged(record: [Value?], donor: [Value]) -> List<Value> {
  require donor.size == record.size
  claim identical(result, as_filled(record, donor))

  List.filled_by(record.size, field => record[field] else donor[field])
}
