// What the scripts in this folder share. It has no main, so it isn't run as one.

import hotdeck { Outcome, Sharing, Value }

// A survey's records begin with the first three fields. Only `spends_within_income` needs the last.
pub const town = 0
pub const age = 1
pub const income = 2
pub const spending = 3

data BrokenRule { record: Size }
data NotTheMost { filled: Size, most: Int }
data TooSlow {}

pub fn within_five_years(record: [Value?], donor: [Value]) -> F64? {
  some(some(:number(a))) = record.get(age) else return none
  some(:number(b)) = donor.get(age) else return none
  if (a - b).abs() <= 5 { (a - b).abs() } else { none }
}

pub fn spends_within_income(person: [Value]) -> Bool {
  some(:number(spent)) = person.get(spending) else return false
  person.get(income) is some(:number(pay)) and spent <= pay
}

// Fills the survey by first come and by sharing, with each donor used once, and prints the times.
// Each gets a minute, and sharing has to fill `most` records. The first grouping must be the town.
pub fn try_survey(
  title: Str,
  records: [List<Value?>],
  is_valid: pure fn([Value]) -> Bool,
  groupings: [List<Size>],
  most: Int,
) {
  for sharing in [Sharing.first_come, :fair(1)] {
    start = Clock.monotonic()
    outcomes = hotdeck.fill(records, within_five_years, is_valid, groupings, :at_most(1), sharing)
    time = Clock.monotonic() - start
    filled = outcomes.count(outcome => outcome is :filled(_))
    Console.print("{title}, {sharing}: filled {filled} in {time}")
    check_outcomes(records, outcomes)
    if sharing is :fair(_) and filled != most { fail NotTheMost { filled, most } }
    if time > 1m { fail TooSlow {} }
  }
}

fn check_outcomes(records: [List<Value?>], outcomes: [Outcome]) {
  var is_used = List.filled(records.size, false)
  for at, record in records {
    :filled(filled) = outcomes[at] else continue
    donor = records[filled.donor].filter_map(value => value)
    is_right = not is_used[filled.donor]
      and within_five_years(record, donor) == filled.distance
      and (filled.level == 0) == (record[town] == donor[town])
      and filled.values[income] == donor[income]
    if not is_right { fail BrokenRule { record: at } }
    is_used[filled.donor] = true
  }
}
