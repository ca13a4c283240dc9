// A function that takes closures is proved for the ones that it's given. Those here look their
// answers up in arbitrary tables, so they stand for any that always return.

import ./hotdeck { Choice, Outcome, ReuseLimit, Sharing, Value, has_gap }

// The tables hold a number by its bits, since a closure can tell 0 from -0, though `==` can't.
pub type Cell = gap | text(Text) | number(u64)

pub data Measurement { record: List<Cell>, donor: List<Cell>, distance: F64 }

pub fn fill_by_tables(
  records: [List<Value?>],
  measurements: [Measurement],
  valid: [List<Cell>],
  groupings: [List<Size>],
  reuse_limit: ReuseLimit,
  sharing: Sharing,
  choices: [Choice],
) -> List<Outcome> {
  hotdeck.fill(
    records,
    (record, donor) => look_up(measurements, record, donor),
    record => is_listed(valid, record),
    groupings,
    reuse_limit,
    sharing,
    choices,
  )
}

// `fill`'s own claims hold whatever its defaults are, so they can't say what those should be.
pub fn fill_by_defaults(records: [List<Value?>]) -> List<Outcome> {
  // No group or limit keeps a donor from a record, so if all will do, the earliest fills every one.
  claim if succeeds {
    every at in 0..records.size {
      every donor in 0..records.size {
        if has_gap(records[at]) and not has_gap(records[donor]) {
          result[at] is :filled(filled) and filled.level == 0 and filled.donor <= donor
        }
      }
    }
  }

  hotdeck.fill(records, (_, _) => 0.0, _ => true)
}

fn look_up(measurements: [Measurement], record: [Value?], donor: [Value]) -> F64? {
  from = record.map(cell_of)
  to = donor.map(value => cell_of(value))
  measurements.first_where(entry => entry.record == from and entry.donor == to)?.distance
}

fn is_listed(valid: [List<Cell>], record: [Value]) -> Bool {
  valid.has(record.map(value => cell_of(value)))
}

fn cell_of(value: Value?) -> Cell {
  match value {
    none => :gap
    some(:text(text)) => :text(text)
    some(:number(number)) => :number(number.bits())
  }
}
