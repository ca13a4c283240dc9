// With sharing, who gets a donor at each grouping, and how ties are spread.

import hotdeck { ReuseLimit }
import ./helpers { Survey, by_age, donors, summaries, tally }

const three_alike = "A 30 100; A 30 200; A 30 300"

test "every record has a turn in its own group before any looks further" (seed: Int) {
  given = "A 30 100; C 50 200; B 30 ?; A 31 ?"
  expect summaries(Survey(given, by_age, :at_most(1), :fair(seed)).fill())
    == ["200 from 1, level 1, distance 20", "100 from 0, level 0, distance 1"]
  expect donors(Survey(given, by_age, :at_most(1), :first_come).fill()) == [0, 1]
}

test "nobody is put out for another" (seed: Int) {
  survey = Survey("A 30 100; B 30 ?; A 31 ?", by_age, :at_most(1), :fair(seed))
  expect summaries(survey.fill()) == ["used_up", "100 from 0, level 0, distance 1"]
}

test "ties are spread, but never to a donor that's farther" (seed: Int) {
  given = "{three_alike}; A 31 400{"; A 30 ?".repeat(7)}"
  outcomes = Survey(given, by_age, :unlimited, :fair(seed)).fill()
  used = tally(donors(outcomes), 4)
  expect used[..3].sorted() == [2, 2, 3] and used[3] == 0
}

test "a tie goes by the records that a donor fills, and not by its uses left" (seed: Int) {
  limits = ReuseLimit.per_record([0, 1, 5, 9, 9, 9, 9])
  given = "{three_alike}{"; A 30 ?".repeat(4)}"
  drawn = donors(Survey(given, by_age, limits, :fair(seed)).fill())
  expect drawn == [1, 2, 2, 2] or drawn == [2, 1, 2, 2]
}

test "bad input is refused with sharing too" {
  expect Survey("A 30 100; A ?", by_age, :at_most(1), :fair(1)).fill() fails :wrong_size(1, 2, 3)

  one_limit = Survey("A 30 100; A 30 ?", by_age, :per_record([1]), :fair(1))
  expect one_limit.fill() fails :wrong_limit_count(1, 2)
}
