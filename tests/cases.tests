// Random inputs, for comparing `fill` with its models.

import hotdeck { Choice, Outcome, Problem, ReuseLimit, Sharing, Value, fill }
import random
import ./helpers { by_first }

pub data Case {
  records: List<List<Value?>>,
  groupings: List<List<Size>>,
  limit: ReuseLimit,
  salt: Int,
  choices: List<Choice> = [],
  has_odd_distances: Bool = false,
  scarcity: Int = 1,   // The distance allows about one donor in this many.
  reach: F64? = none,  // It also rules out donors whose third field is farther off than this.
}

pub type Ending = outcomes(List<Outcome>) | problem(Problem)

// There are few values, so that groups overlap, distances tie and donors run out.
const some_values: List<Value?> = [
  none,
  :text("a"),
  :text("1"),
  :number(1),
  :number(0.0),
  :number(-0.0),
]

const odd_distances: List<F64> = [0.0 / 0.0, -0.0, F64.infinity(), -F64.infinity()]

pub fn random_case(seed: u64) -> Case {
  var rng = random.new(seed)
  width = 1 + rng.below(4)
  records = List.filled_by(rng.below(40), _ => {
    List.filled_by(width, _ => some_values[rng.below(some_values.size)])
  })

  groupings = List.filled_by(1 + rng.below(3), _ => {
    List.filled_by(rng.below(3), _ => Size(rng.below(width)))
  })

  limit: ReuseLimit = match rng.below(3) {
    0 => :unlimited
    1 => :at_most(rng.below(3))
    else => :per_record(records.map(_ => Size(rng.below(3))))
  }

  Case { records, groupings, limit, salt: rng.below(1000) }
}

pub fn odd_case(seed: u64) -> Case { Case { ..random_case(seed), has_odd_distances: true } }

// The records all differ, and few donors will do for each, so sharing needs long chains.
pub fn scarce_case(seed: u64) -> Case {
  var rng = random.new(seed)
  records: List<List<Value?>> = List.filled_by(rng.below(60), _ => {
    [:number(F64(rng.below(3))), :number(rng.float()), some_values[rng.below(2)]]
  })

  limit: ReuseLimit = if rng.chance(0.5) {
    :at_most(1)
  } else {
    :per_record(records.map(_ => Size(rng.below(3))))
  }

  Case {
    records,
    groupings: [[0], []],
    limit,
    salt: rng.below(1000),
    scarcity: 1 + records.size / 15,
  }
}

// The groupings cut across each other, only near donors will do, and the spare ones are all at one
// end. So a call follows many long chains, and each search relies on what the earlier ones found.
pub fn crossing_case(seed: u64) -> Case {
  var rng = random.new(seed)
  limit = 1 + rng.below(2)
  groups = rng.between(2, 3)
  records: List<List<Value?>> = List.filled_by(240, at => {
    donor_percent = 100 / (limit + 1) + if at < 120 { 15 } else { -15 }
    answer = if rng.below(100) < donor_percent { some_values[1] } else { none }
    [:number(F64(rng.below(groups))), :number(F64(rng.below(groups))), :number(F64(at)), answer]
  })

  Case { records, groupings: [[0], [1]], limit: :at_most(limit), salt: rng.below(1000), reach: 22 }
}

// An arbitrary number that depends on all of the values.
fn Case.scramble(self, values: [Value?]) -> Int {
  var hash = @salt
  for byte in values.map(exact_text).join(",").bytes { hash = (hash * 31 + byte) % 1009 }
  hash
}

// Printing a Value wouldn't do, since -0 prints as 0, and the text "1" as the number.
fn exact_text(value: Value?) -> Text {
  match value {
    none => "?"
    some(:text(text)) => "'{text}'"
    some(:number(number)) => "{number.bits()}"
  }
}

pub fn Case.distance(self, record: [Value?], donor: [Value]) -> F64? {
  if @reach is some(reach) and by_first(record[2..], donor[2..]) is some(apart) and apart > reach {
    return none
  }

  hash = @scramble(record + donor.map(value => some(value)))
  if hash / 4 % @scarcity != 0 { return none }
  if @has_odd_distances and odd_distances.get(hash % 31) is some(odd) { return odd }
  number = hash % 4
  if number == 3 { none } else { F64(number - 1) }
}

pub fn Case.is_valid(self, record: [Value]) -> Bool {
  @scramble(record.map(value => some(value))) % 3 != 0
}

pub fn Case.allows(self, donor: Size, times: Int) -> Bool {
  match @limit {
    :unlimited => true
    :at_most(limit) => times <= limit
    :per_record(limits) => times <= limits[donor]
  }
}

pub fn Case.fill(self, sharing: Sharing) -> List<Outcome> {
  fill(
    @records,
    (a, b) => @distance(a, b),
    record => @is_valid(record),
    @groupings,
    @limit,
    sharing,
    @choices,
  )
}

pub fn Case.shared_out(self) -> List<Outcome> { @fill(:fair(@salt)) }

pub fn ending_of(run: fn() -> List<Outcome> fails Problem) -> Ending {
  Ending.outcomes(run()) catch problem { Ending.problem(problem) }
}
