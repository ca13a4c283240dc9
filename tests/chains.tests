// With sharing, how a stranded record takes over a filled record's donor.

import hotdeck { ReuseLimit, Value }
import ./helpers { Survey, by_age, by_first, records, summaries, within_five_years }

test "a chain can have two moves, and one into a wider group" (seed: Int) {
  given = "A 30 100; A 36 200; B 42 300; A 32 ?; A 38 ?; A 27 ?; A 26 ?; A 60 ?"
  survey = Survey(given, within_five_years, :at_most(1), :fair(seed))
  expect summaries(survey.fill()) == [
    "200 from 1, level 0, distance 4",
    "300 from 2, level 1, distance 4",
    "100 from 0, level 0, distance 3",
    "used_up",
    "all_rejected",
  ]
}

fn spends_within_income(record: [Value]) -> Bool {
  record is [_, _, :number(income), :number(spending)] and spending <= income
}

test "a move must pass the check" (seed: Int) {
  given = "A 30 900 100; A 40 200 100; A 30 ? 150; A 30 ? 500"
  var survey = Survey(given, by_age, :at_most(1), :fair(seed))
  survey.is_valid = spends_within_income
  expect summaries(survey.fill())
    == ["200 from 1, level 0, distance 10", "900 from 0, level 0, distance 0"]

  survey.records = records(given.replace("150", "250"))
  expect summaries(survey.fill()) == ["900 from 0, level 0, distance 0", "used_up"]
}

// The distance to town B's donor is NaN up to this age, and rules it out for anyone older.
fn nan_up_to(oldest: F64, record: [Value?], donor: [Value]) -> F64? {
  if donor[0] != :text("B") { return by_age(record, donor) }
  if record[1] is some(:number(age)) and age <= oldest { 0.0 / 0.0 } else { none }
}

test "a NaN fails the call during the turns, but only rules a donor out of a chain" (seed: Int) {
  given = "A 30 100; B 30 200; A 30 ?; A 31 ?"
  expect summaries(Survey(given, nan_up_to(30, _, _), :at_most(1), :fair(seed)).fill())
    == ["100 from 0, level 0, distance 0", "used_up"]
  expect Survey(given, nan_up_to(31, _, _), :at_most(1), :fair(seed)).fill() fails :nan_distance(
    3,
    1,
  )
}

test "the shortest chain wins, though a longer one begins with a nearer donor" (seed: Int) {
  given = "A 30 1; A 24 2; A 18 3; A 37 4; A 43 5; A 28 ?; A 22 ?; A 39 ?; A 32 ?"
  survey = Survey(given, within_five_years, :at_most(1), :fair(seed))
  expect summaries(survey.fill()) == [
    "1 from 0, level 0, distance 2",
    "2 from 1, level 0, distance 2",
    "5 from 4, level 0, distance 4",
    "4 from 3, level 0, distance 5",
  ]
}

test "of equally short chains, the stranded record gets its best donor" (seed: Int) {
  given = "A 37 1; A 43 2; A 30 3; A 24 4; A 39 ?; A 28 ?; A 32 ?"
  survey = Survey(given, within_five_years, :at_most(1), :fair(seed))
  expect summaries(survey.fill()) == [
    "1 from 0, level 0, distance 2",
    "4 from 3, level 0, distance 4",
    "3 from 2, level 0, distance 2",
  ]
}

test "any of a donor's records can move, and a second chain can use that donor too" (seed: Int) {
  given = "A 30 1; A 36 2; A 30 ?; A 32 ?; A 31 ?; A 27 ?; A 26 ?; A 25 ?"
  survey = Survey(given, within_five_years, :at_most(3), :fair(seed))
  expect summaries(survey.fill()) == [
    "1 from 0, level 0, distance 0",
    "2 from 1, level 0, distance 4",
    "2 from 1, level 0, distance 5",
    "1 from 0, level 0, distance 3",
    "1 from 0, level 0, distance 4",
    "used_up",
  ]
}

test "a chain can be hundreds of moves long" {
  pairs = List.filled_by(300, i => "A {6 * i} {i}; A {6 * i + 2} ?").join(";")
  moved = List.filled_by(300, i => "{i + 1} from {2 * i + 2}, level 0, distance 4")
  survey = Survey("{pairs}; A 1800 300; A 0 ?", within_five_years, :at_most(1), :fair(1))
  expect summaries(survey.fill()) == moved + ["0 from 0, level 0, distance 0"]
}

test "the earlier stranded record wins, though a later one's chain is shorter" (seed: Int) {
  given = "A 24 100; A 30 200; A 36 300; A 26 ?; A 32 ?; A 21 ?; A 30 ?"
  survey = Survey(given, within_five_years, :at_most(1), :fair(seed))
  expect summaries(survey.fill()) == [
    "200 from 1, level 0, distance 4",
    "300 from 2, level 0, distance 4",
    "100 from 0, level 0, distance 3",
    "used_up",
  ]
}

test "the record that has had a donor longest makes way, though it stands later" (seed: Int) {
  given = "A 30 100; A 36 200; B 32 ?; A 32 ?; B 27 ?"
  survey = Survey(given, within_five_years, :at_most(2), :fair(seed))
  expect summaries(survey.fill()) == [
    "100 from 0, level 1, distance 2",
    "200 from 1, level 0, distance 4",
    "100 from 0, level 1, distance 3",
  ]
}

test "in a chain, an earlier grouping beats a nearer donor" (seed: Int) {
  given = "A 30 100; A 36 200; B 27 300; B 33 400; A 32 ?; B 29 ?; A 26 ?"
  survey = Survey(given, within_five_years, :at_most(1), :fair(seed))
  expect summaries(survey.fill()) == [
    "200 from 1, level 0, distance 4",
    "300 from 2, level 0, distance 2",
    "100 from 0, level 0, distance 4",
  ]
}

test "a chain's last record takes the tied donor that fills the fewest" (seed: Int) {
  given = "A 30 100; A 36 200; A 36 300; A 32 ?; A 36 ?; A 27 ?"
  limits = ReuseLimit.per_record([1, 3, 1, 0, 0, 0])
  survey = Survey(given, within_five_years, limits, :fair(seed))
  expect summaries(survey.fill(choices: [(4, 1)])) == [
    "300 from 2, level 0, distance 4",
    "200 from 1, level 0, distance 0",
    "100 from 0, level 0, distance 3",
  ]
}

// The fields are a town, a job, an age and an income. Each but the income has a weight of 1.
fn weighted(record: [Value?], donor: [Value]) -> F64? {
  years = try by_first(record[2..], donor[2..])
  total = years + F64([0, 1].count(field => record[field] != donor[field]))
  if total <= 5 { total } else { none }
}

test "a record can move from its town to its job, by a distance that weighs both" (seed: Int) {
  given = "A x 30 100; B y 36 200; A y 32 ?; A z 27 ?"
  var survey = Survey(given, weighted, :at_most(1), :fair(seed))
  survey.groupings = [[0], [1]]
  outcomes = survey.fill()
  expect outcomes[2] is :filled(moved)
    and (moved.values[3], moved.level, moved.distance) == (:number(200), 1, 5)
  expect outcomes[3] is :filled(stranded)
    and (stranded.values[3], stranded.level, stranded.distance) == (:number(100), 0, 4)
}
