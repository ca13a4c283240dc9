// A function that takes closures is proved for the ones that it's given. Those here look their
// answers up in arbitrary tables, so they stand for any that give equal answers for equal records.

import ./hotdeck { Outcome, ReuseLimit, Value }

pub data Measurement { record: List<Value?>, donor: List<Value>, distance: F64 }

pub fn fill_by_tables(
  records: [List<Value?>],
  measurements: [Measurement],
  valid: [List<Value>],
  groupings: [List<Size>],
  reuse_limit: ReuseLimit,
) -> List<Outcome> {
  hotdeck.fill(
    records,
    (record, donor) => look_up(measurements, record, donor),
    record => is_listed(valid, record),
    groupings,
    reuse_limit,
  )
}

fn look_up(measurements: [Measurement], record: [Value?], donor: [Value]) -> F64? {
  measurements.first_where(entry => entry.record == record and entry.donor == donor)?.distance
}

fn is_listed(valid: [List<Value>], record: [Value]) -> Bool { valid.any(entry => entry == record) }
