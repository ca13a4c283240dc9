// What `fill` refuses, and why.

part of hotdeck

pub type Problem =
  | wrong_size(record: Size, size: Size, expected: Size)
  | nan_value(record: Size, field: Size)
  | no_groupings
  | unknown_field(level: Size, field: Size)
  | wrong_limit_count(count: Size, expected: Size)
  | nan_distance(record: Size, donor: Size)
  | bad_choice(record: Size, donor: Size, objection: Objection)

Problem is Shown {
  fn text(self) -> Text {
    match self {
      :wrong_size(record, size, expected) =>
        "record {record} has {size.with_noun("field", "fields")}, but the first has {expected}"
      :nan_value(record, field) => "field {field} of record {record} is NaN; use none for a gap"
      :no_groupings => "there are no groupings; use [[]] to put all the records in one group"
      :unknown_field(level, field) => "grouping {level} names field {field}, which no record has"
      :wrong_limit_count(count, expected) =>
        "the list of reuse limits has size {count}, but the list of records has size {expected}"
      :nan_distance(record, donor) => "the distance from record {record} to record {donor} is NaN"
      :bad_choice(record, donor, objection) =>
        "record {record} can't be filled from donor {donor}: {objection}"
    }
  }
}

fn check_records(records: [List<Value?>]) fails Problem {
  claim succeeds == are_sound(records)
  claim if succeeds { records.all(record => record.size == records[0].size) }

  for at, record in records {
    if record.size != records[0].size { fail :wrong_size(at, record.size, records[0].size) }

    // Other tools write a gap as NaN. Taken as an observed value, it would be lent to other
    // records.
    if record.find_where(value => value is some(:number(n)) and n.is_nan()) is some(field) {
      fail :nan_value(at, field)
    }
  }
}

fn check_groupings(groupings: [List<Size>], records: [List<Value?>]) fails Problem {
  claim succeeds == (groupings.size > 0 and have_fields(records, groupings))
  claim if succeeds and records.size > 0 {
    groupings.all(fields => fields.all(field => field < records[0].size))
  }

  // This looks like "don't group", but would leave every record unfilled.
  if groupings.is_empty() { fail :no_groupings }
  first = records.first() else return
  for level, fields in groupings {
    if fields.first_where(field => field >= first.size) is some(field) {
      fail :unknown_field(level, field)
    }
  }
}

fn check_reuse_limit(reuse_limit: ReuseLimit, records: [List<Value?>]) fails Problem {
  claim if succeeds and reuse_limit is :per_record(limits) { limits.size == records.size }

  if reuse_limit is :per_record(limits) and limits.size != records.size {
    fail :wrong_limit_count(limits.size, records.size)
  }
}
