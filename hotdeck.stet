// Fills the gaps in records with values from similar complete records, which are called donors.
// Statisticians know this as nearest-neighbor hot-deck imputation.

pub module

part groups, input, search

// What a field holds. A record is a list of optional values, in which none is a gap. Records and
// fields are both known by their positions, counted from 0.
pub type Value = text(Text) | number(F64)

// What became of one record.
pub type Outcome = complete(List<Value>) | filled(Filled) | unfilled(Unfilled)

pub data Filled {
  values: List<Value>,
  is_borrowed: List<Bool>,  // For each field, whether its value came from the donor.
  donor: Size,              // The donor's position among the records.
  level: Size,              // The position in `groupings` of the one that gave the donor.
  distance: F64,
}

// A record that no donor would do for, just as it was given.
pub data Unfilled { values: List<Value?> }

// Returns an outcome for each record, in the same order.
//
// `distance` is given a record that has gaps, and a donor. It returns none to rule that donor out.
// `is_valid` is given the record as a donor would fill it, and has to pass it.
//
// Each of `groupings` lists the fields that a donor must share with the record. They're tried in
// order, until one has a donor that will do. A grouping with no fields takes in every donor.
pub fn fill(
  records: [List<Value?>],
  distance: pure fn([Value?], [Value]) -> F64?,
  is_valid: pure fn([Value]) -> Bool,
  groupings: [List<Size>] = [[]],
) -> List<Outcome> fails Problem {
  check_records(records)
  check_groupings(groupings, records)
  pool = Pool.new(records, groupings)
  var outcomes = List<Outcome>()
  for at, record in records {
    outcomes.push(pool.outcome_for(at, record, distance, is_valid))
  }

  outcomes
}
