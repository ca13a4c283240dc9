// Checking a record against many donors, without copying all of its fields for each.

part of hotdeck

// `values` is the record as the latest donor would fill it, and `gaps` lists the fields it lacks.
type Draft { record: [Value?], values: List<Value>, gaps: List<Size> }
  where values.size == record.size and gaps.all(field => field < record.size)
  claim every field in 0..@record.size { @gaps.has(field) == (@record[field] is none) }
  claim every field in 0..@record.size {
    if @record[field] is some(observed) { identical(@values[field], observed) }
  }

fn Draft.new(record: [Value?]) -> Draft {
  claim identical(result.record, record)

  var gaps = List<Size>()
  for field, value in record {
    if value is none { gaps.push(field) }
  }

  // The 0 is never seen, since a donor's value replaces it before any check.
  Draft { record, values: record.map(value => value else Value.number(0)), gaps }
}

fn Draft.passes_with(edit self, donor: [Value], is_valid: pure fn([Value]) -> Bool) -> Bool {
  require donor.size == @record.size
  claim result == is_valid(as_filled(@record, donor))

  for field in @gaps { @values[field] = donor[field] }
  is_valid(@values)
}

// Returns the distance to the donor if it would do. Here a NaN only means that it wouldn't.
//
// It's inline so that the compiler also copies a longer distance, such as one with weights, into
// the loop over donors. Calling it for each donor instead makes sharing a fifth slower.
inline fn Draft.offer_from(
  edit self,
  donor: [Value],
  distance: pure fn([Value?], [Value]) -> F64?,
  is_valid: pure fn([Value]) -> Bool,
) -> F64? {
  require donor.size == @record.size
  claim if is_valid(as_filled(@record, donor))
      and distance(@record, donor) is some(offered)
      and not offered.is_nan() {
    identical(result, some(offered))
  } else {
    result is none
  }

  measured = try distance(@record, donor)
  if measured.is_nan() or not @passes_with(donor, is_valid) { return none }
  measured
}
