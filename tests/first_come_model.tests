// Compares first come with a slow model, which is written from the spec and shares no code with it.
// Sharing has its own model, in sharing_model.tests.

import hotdeck { Filled, Objection, Outcome, Problem, Reason, Unfilled, Value }
import ./cases { Case, ending_of, odd_case, random_case }
import ./choices_model { careless_case, chosen_ways, with_choices }

fn Case.is_used_up(self, donor: Size, earlier: [Outcome]) -> Bool {
  used = earlier.count(outcome => outcome is :filled(filled) and filled.donor == donor)
    + @choices.count(choice => choice.donor == donor and choice.record >= earlier.size)
  match @limit {
    :unlimited => false
    :at_most(limit) => used >= limit
    :per_record(limits) => used >= limits[donor]
  }
}

// Lists every way to fill the record, and takes the best.
fn Case.expected(self, record: [Value?], earlier: [Outcome]) -> Outcome {
  if not record.has(none) { return :complete(record.filter_map(value => value)) }
  var ways = List<Filled>(), reason = Reason.no_donors
  for level, fields in @groupings {
    is_reached = ways.is_empty()
    for donor, other in @records {
      if other.has(none) or fields.any(field => other[field] != record[field]) { continue }
      if reason == :no_donors { reason = :all_rejected }
      var values = other.filter_map(value => value)
      distance = @distance(record, values) else continue
      if distance.is_nan() {
        if not is_reached or @is_used_up(donor, earlier) { continue }
        fail Problem.nan_distance(earlier.size, donor)
      }

      for field, value in record {
        if value is some(observed) { values[field] = observed }
      }

      if not @is_valid(values) { continue }
      reason = :used_up
      if @is_used_up(donor, earlier) { continue }
      is_borrowed = record.map(value => value is none)
      ways.push(Filled { values, is_borrowed, donor, level, distance })
    }
  }

  best = ways.min_by(way => (way.level, way.distance, way.donor))
    else return :unfilled(Unfilled { values: record, reason })
  :filled(best)
}

fn Case.expected_outcomes(self) -> List<Outcome> {
  var expected = List<Outcome>()
  for at, chosen in chosen_ways(self) {
    expected.push(
      if chosen is some(way) { :filled(way) } else { @expected(@records[at], expected) }
    )
  }

  expected
}

test "first come agrees with the model" (seed: u64) {
  case = random_case(seed)
  expect case.fill(:first_come) == case.expected_outcomes()
}

test "first come agrees with the model when some distances are NaN, infinite or -0" (seed: u64) {
  case = odd_case(seed)
  expect ending_of(() => case.fill(:first_come)) == ending_of(() => case.expected_outcomes())
}

test "first come agrees with the model when some donors are chosen" (seed: u64) {
  case = with_choices(random_case(seed))
  expect case.fill(:first_come) == case.expected_outcomes()
}

test "first come agrees with the model when some choices can't be followed" (seed: u64) {
  case = careless_case(seed)
  expect ending_of(() => case.fill(:first_come)) == ending_of(() => case.expected_outcomes())
}

test "the careless cases meet every objection, and some of them succeed" {
  endings = List.filled_by(300, seed => ending_of(() => careless_case(u64(seed)).fill(:first_come)))
  expect endings.any(ending => ending is :outcomes(_))
  for objection in Objection.all {
    expect endings.any(ending => ending is :problem(:bad_choice(_, _, met)) and met == objection)
  }
}

test "many of the cases with odd distances fail, and many don't" {
  endings = List.filled_by(100, seed => ending_of(() => odd_case(u64(seed)).fill(:first_come)))
  expect 20 <= endings.count(ending => ending is :problem(_)) <= 80
}

test "the random cases reach every level and every reason" {
  var outcomes = List<Outcome>()
  for seed in 0..100 { outcomes.append(random_case(u64(seed)).fill(:first_come)) }
  for level in 0..3 {
    expect outcomes.any(outcome => outcome is :filled(filled) and filled.level == level)
  }

  for reason in Reason.all {
    expect outcomes.any(outcome => outcome is :unfilled(unfilled) and unfilled.reason == reason)
  }
}

test "the random distances and checks tell 0 from -0" {
  cases = List.filled_by(20, seed => random_case(u64(seed)))
  zero = Value.number(0.0)
  minus_zero = Value.number(-0.0)
  expect cases.any(case => case.is_valid([zero]) != case.is_valid([minus_zero]))
  expect cases.any(case => case.distance([zero], [zero]) != case.distance([minus_zero], [zero]))
  expect cases.any(case => case.distance([zero], [zero]) != case.distance([zero], [minus_zero]))
}
