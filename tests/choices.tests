// Choosing a record's donor by hand.

import hotdeck { Choice, Filled, Objection, Problem, Sharing, Value, fill }
import ./helpers { Survey, anything, by_age, records, summaries, within_five_years }

const two_of_each = "A 30 100; A 45 200; A 31 ?; A 32 ?"

test "a chosen donor is used though another is nearer" (sharing: Sharing) {
  survey = Survey(two_of_each, by_age, :unlimited, sharing)
  expect summaries(survey.fill(choices: [(2, 1)]))
    == ["200 from 1, level 0, distance 14", "100 from 0, level 0, distance 2"]
  expect summaries(survey.fill(choices: []))
    == ["100 from 0, level 0, distance 1", "100 from 0, level 0, distance 2"]
}

test "a chosen donor can be in a wider group, but has to be in one" (sharing: Sharing) {
  survey = Survey("A 30 100; B 50 200; A 31 ?", by_age, :unlimited, sharing)
  expect summaries(survey.fill(choices: [(2, 1)])) == ["200 from 1, level 1, distance 19"]

  by_town = Survey { ..survey, groupings: [[0]] }
  expect by_town.fill(choices: [(2, 1)]) fails :bad_choice(2, 1, :not_in_groups)
}

test "a chosen donor fills every gap, and each is marked" (sharing: Sharing) {
  survey = Survey("? 31 ?; A 30 100; B 40 200", by_age, :unlimited, sharing)
  expect survey.fill(choices: [(0, 2)])[0] == :filled(Filled {
    values: [:text("B"), :number(31), :number(200)],
    is_borrowed: [true, false, true],
    donor: 2,
    level: 1,
    distance: 9,
  })
}

test "choices come first, and count when ties are spread" (seed: Int) {
  text = "A 30 100; A 30 200; A 30 ?; A 30 ?"
  expect summaries(Survey(text, by_age, :unlimited, :first_come).fill(choices: [(3, 0)]))
    == ["100 from 0, level 0, distance 0", "100 from 0, level 0, distance 0"]
  expect summaries(Survey(text, by_age, :unlimited, :fair(seed)).fill(choices: [(3, 0)]))
    == ["200 from 1, level 0, distance 0", "100 from 0, level 0, distance 0"]
}

test "the other records are filled as usual" (seed: Int) {
  given = "A 30 100; A 36 200; B 70 300; B 66 400; A 32 ?; A 27 ?; B 70 ?"
  survey = Survey(given, within_five_years, :at_most(1), :first_come)
  expect summaries(survey.fill(choices: [(6, 3)]))
    == ["100 from 0, level 0, distance 2", "used_up", "400 from 3, level 0, distance 4"]
  expect summaries(Survey { ..survey, sharing: :fair(seed) }.fill(choices: [(6, 3)])) == [
    "200 from 1, level 0, distance 4",
    "100 from 0, level 0, distance 3",
    "400 from 3, level 0, distance 4",
  ]
}

test "the first slip in the list fails the call" (sharing: Sharing) {
  survey = Survey(two_of_each, by_age, :unlimited, sharing)
  expect survey.fill(choices: [(2, 4)]) fails :bad_choice(2, 4, :no_such_donor)
  expect survey.fill(choices: [(4, 0)]) fails :bad_choice(4, 0, :no_such_record)
  expect survey.fill(choices: [(0, 1)]) fails :bad_choice(0, 1, :no_gaps)
  expect survey.fill(choices: [(2, 0), (2, 1), (3, 4)]) fails :bad_choice(2, 1, :already_chosen)
  expect survey.fill(choices: [(2, 0), (2, 0)]) fails :bad_choice(2, 0, :already_chosen)
  expect survey.fill(choices: [(3, 4), (0, 1)]) fails :bad_choice(3, 4, :no_such_donor)
}

fn nan_beyond_five_years(record: [Value?], donor: [Value]) -> F64? {
  within_five_years(record, donor) else (0.0 / 0.0)
}

test "a choice fails if the distance rules its donor out, or is NaN" (sharing: Sharing) {
  strict = Survey(two_of_each, within_five_years, :unlimited, sharing)
  expect strict.fill(choices: [(2, 1)]) fails :bad_choice(2, 1, :ruled_out)

  odd = Survey { ..strict, distance: nan_beyond_five_years }
  expect odd.fill(choices: [(2, 1)]) fails :bad_choice(2, 1, :nan_distance)
}

fn earns_100(record: [Value]) -> Bool { record[2] == :number(100) }

test "a choice can't override the check" (sharing: Sharing) {
  survey = Survey { ..Survey(two_of_each, by_age, :unlimited, sharing), is_valid: earns_100 }
  expect survey.fill(choices: [(2, 1)]) fails :bad_choice(2, 1, :fails_check)
}

test "a choice can't override a limit" (sharing: Sharing) {
  once = Survey(two_of_each, by_age, :at_most(1), sharing)
  expect once.fill(choices: [(3, 1), (2, 1)]) fails :bad_choice(2, 1, :over_limit)

  barred = Survey { ..once, limit: :per_record([1, 0, 1, 1]) }
  expect barred.fill(choices: [(2, 1)]) fails :bad_choice(2, 1, :over_limit)
}

test "of several objections to a choice, the first is given" (sharing: Sharing) {
  survey = Survey("B 50 100; A 30 ?", within_five_years, :at_most(0), sharing)
  expect survey.fill(choices: [(1, 0)]) fails :bad_choice(1, 0, :ruled_out)

  by_town = Survey { ..survey, groupings: [[0]] }
  expect by_town.fill(choices: [(1, 0)]) fails :bad_choice(1, 0, :not_in_groups)
}

test "a choice can't make a donor of a record with gaps, even once filled" (sharing: Sharing) {
  survey = Survey(two_of_each, by_age, :unlimited, sharing)
  expect survey.fill(choices: [(2, 0), (3, 2)]) fails :bad_choice(3, 2, :donor_has_gaps)
  expect survey.fill(choices: [(2, 2)]) fails :bad_choice(2, 2, :donor_has_gaps)
}

test "a choice takes its donor's last use from an earlier record" (sharing: Sharing) {
  survey = Survey("A 30 100; A 30 ?; A 35 ?", by_age, :at_most(1), sharing)
  expect summaries(survey.fill(choices: [(2, 0)])) == ["used_up", "100 from 0, level 0, distance 5"]
}

test "sharing never moves a chosen record, but moves its donor's others" (seed: Int) {
  given = "A 30 100; A 36 200; A 32 ?; A 31 ?; A 27 ?; A 26 ?"
  survey = Survey(given, within_five_years, :at_most(2), :fair(seed))
  expect summaries(survey.fill(choices: [(2, 0)])) == [
    "100 from 0, level 0, distance 2",
    "200 from 1, level 0, distance 5",
    "100 from 0, level 0, distance 3",
    "used_up",
  ]
}

test "a chosen record's distance to other donors isn't looked at" (sharing: Sharing) {
  survey = Survey(two_of_each, nan_beyond_five_years, :unlimited, sharing)
  expect survey.fill(choices: [(2, 0)]) fails :nan_distance(3, 1)
  expect summaries(survey.fill(choices: [(2, 0), (3, 0)]))
    == ["100 from 0, level 0, distance 1", "100 from 0, level 0, distance 2"]
}

test "a slip is reported after malformed input, and before a NaN at a turn" (sharing: Sharing) {
  survey = Survey(two_of_each, nan_beyond_five_years, :unlimited, sharing)
  slips: List<(Size, Size)> = [(9, 9)]
  ragged = records("A 30 100; A ?")
  expect Survey { ..survey, records: ragged }.fill(slips) fails :wrong_size(1, 2, 3)
  expect Survey { ..survey, groupings: [] }.fill(slips) fails :no_groupings
  expect Survey { ..survey, limit: :per_record([]) }.fill(slips) fails :wrong_limit_count(0, 4)
  expect survey.fill(choices: [(3, 9)]) fails :bad_choice(3, 9, :no_such_donor)
}

test "with no records, any choice is a slip" (sharing: Sharing) {
  slip = Problem.bad_choice(0, 0, :no_such_record)
  choices = [Choice { record: 0, donor: 0 }]
  expect fill([], by_age, anything, [[]], :unlimited, sharing, choices) fails slip
}

test "the message names the record and the donor, and says why" {
  expect "{Problem.bad_choice(2, 1, :ruled_out)}"
    == "record 2 can't be filled from donor 1: the distance rules the donor out"
  expect Objection.all.map(objection => "{objection}") == [
    "the record doesn't exist",
    "the donor doesn't exist",
    "the record has no gaps",
    "an earlier choice names the same record",
    "the donor has gaps of its own",
    "the donor is in none of the record's groups",
    "the distance rules the donor out",
    "the distance between them is NaN",
    "the filled record wouldn't pass the check",
    "the choices would take the donor over its reuse limit",
  ]
}
