import hotdeck { Outcome, Value }

// Reads records such as "north 30 ?; south 41 900", in which ? is a gap.
pub fn records(text: Str) -> List<List<Value?>> {
  text.split(';').map(line => line.words().map(value_of))
}

fn value_of(word: Str) -> Value? {
  if word == "?" { return none }
  if word.to_float() is some(n) { :number(n) } else { :text(word) }
}

// How far apart the first fields are. It rules the donor out unless both are numbers.
pub fn by_first(record: [Value?], donor: [Value]) -> F64? {
  if record[0] is some(:number(a)) and donor[0] is :number(b) { (a - b).abs() } else { none }
}

pub fn anything(_record: [Value]) -> Bool { true }

// The donor of each record that had gaps.
pub fn donors(outcomes: [Outcome]) -> List<Size?> {
  outcomes
    .filter(outcome => outcome is not :complete(_))
    .map(outcome => if outcome is :filled(filled) { some(filled.donor) } else { none })
}
