import hotdeck { Choice, Outcome, Reason, ReuseLimit, Sharing, Value, fill }

// Reads records such as "north 30 ?; south 41 900", in which ? is a gap.
pub fn records(text: Str) -> List<List<Value?>> {
  text.split(';').map(line => line.words().map(value_of))
}

fn value_of(word: Str) -> Value? {
  if word == "?" { return none }
  if word.to_float() is some(n) { :number(n) } else { :text(word) }
}

// How far apart the first fields are. It rules the donor out unless both are numbers.
pub fn by_first(record: [Value?], donor: [Value]) -> F64? {
  if record[0] is some(:number(a)) and donor[0] is :number(b) { (a - b).abs() } else { none }
}

pub fn anything(_record: [Value]) -> Bool { true }

// The donor of each record that had gaps.
pub fn donors(outcomes: [Outcome]) -> List<Size?> {
  outcomes
    .filter(outcome => outcome is not :complete(_))
    .map(outcome => if outcome is :filled(filled) { some(filled.donor) } else { none })
}

// How often each of the first `count` records is among the donors.
pub fn tally(drawn: [Size?], count: Size) -> List<Int> {
  List.filled_by(count, donor => Int(drawn.count(other => other == some(donor))))
}

// Why the last record wasn't filled.
pub fn last_reason(outcomes: [Outcome]) -> Reason? {
  if outcomes.last() is some(:unfilled(unfilled)) { unfilled.reason } else { none }
}

// A survey's records begin with a town, an age and an income.
const town_then_anywhere: List<List<Size>> = [[0], []]

pub fn by_age(record: [Value?], donor: [Value]) -> F64? { by_first(record[1..], donor[1..]) }

pub fn within_five_years(record: [Value?], donor: [Value]) -> F64? {
  years = try by_age(record, donor)
  if years <= 5 { years } else { none }
}

// The arguments for a call of `fill`. Each test names its own distance and limit.
pub data Survey {
  records: List<List<Value?>>,
  distance: fn([Value?], [Value]) -> F64?,
  limit: ReuseLimit,
  sharing: Sharing,
  is_valid: fn([Value]) -> Bool = anything,
  groupings: List<List<Size>> = town_then_anywhere,
}

pub fn Survey.new(
  text: Str,
  take distance: fn([Value?], [Value]) -> F64?,
  take limit: ReuseLimit,
  sharing: Sharing,
) -> Survey {
  Survey { records: records(text), distance, limit, sharing }
}

// Each choice is a record and its donor.
pub fn Survey.fill(self, choices: [(Size, Size)] = []) -> List<Outcome> {
  fill(
    @records,
    (a, b) => @distance(a, b),
    record => @is_valid(record),
    @groupings,
    @limit,
    @sharing,
    choices.map(((record, donor)) => Choice { record, donor }),
  )
}

// What became of each record that had gaps.
pub fn summaries(outcomes: [Outcome]) -> List<Text> { outcomes.filter_map(summary) }

fn summary(outcome: Outcome) -> Text? {
  match outcome {
    :complete(_) => none
    :filled(filled) =>
      "{filled.values[2]} from {filled.donor}, level {filled.level}, distance {filled.distance}"
    :unfilled(unfilled) => "{unfilled.reason.name}"
  }
}
