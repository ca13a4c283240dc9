// A slow model of following choices, which the other two models begin with, and random choices.

import hotdeck { Choice, Filled, Objection, Problem }
import random
import ./cases { Case, odd_case }

// Returns how each record that has a choice is filled.
pub fn chosen_ways(case: Case) -> List<Filled?> fails Problem {
  var ways: List<Filled?> = List.filled(case.records.size, none)
  for i, choice in case.choices {
    way = follow(case, choice, case.choices[..i]) catch objection {
      fail :bad_choice(choice.record, choice.donor, objection)
    }

    ways[choice.record] = way
  }

  ways
}

fn follow(case: Case, choice: Choice, earlier: [Choice]) -> Filled fails Objection {
  record = case.records.get(choice.record) else fail :no_such_record
  other = case.records.get(choice.donor) else fail :no_such_donor
  if not record.has(none) { fail :no_gaps }
  if earlier.any(made => made.record == choice.record) { fail :already_chosen }
  if other.has(none) { fail :donor_has_gaps }
  level = case.groupings.find_where(fields => fields.all(field => other[field] == record[field]))
    else fail :not_in_groups
  lent = other.filter_map(value => value)
  distance = case.distance(record, lent) else fail :ruled_out
  if distance.is_nan() { fail :nan_distance }
  values = List.filled_by(record.size, field => record[field] else lent[field])
  if not case.is_valid(values) { fail :fails_check }
  times = 1 + earlier.count(made => made.donor == choice.donor)
  if not case.allows(choice.donor, times) { fail :over_limit }
  is_borrowed = record.map(value => value is none)
  Filled { values, is_borrowed, donor: choice.donor, level, distance }
}

// Adds random choices, in no order. They can all be followed, up to the first that meets `slip`.
pub fn with_choices(take case: Case, slip: Objection? = none) -> Case {
  var rng = random.new(case.salt), choices = List<Choice>(), has_slipped = false
  size = case.records.size
  for _ in 0..rng.below(8 * size + 1) {
    choice = Choice { record: rng.below(size + 1), donor: rng.below(size + 1) }
    _ = follow(case, choice, choices) catch objection {
      if objection != slip and not has_slipped { continue }
      has_slipped = true
    }

    choices.push(choice)
  }

  Case { ..case, choices }
}

pub fn careless_case(seed: u64) -> Case {
  with_choices(odd_case(seed), Objection.all[Int(seed % u64(Objection.all.size))])
}
