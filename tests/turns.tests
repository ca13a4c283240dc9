// With sharing, who gets a donor at each grouping, and how ties are spread.

import hotdeck { ReuseLimit, fill }
import ./helpers { Survey, by_age, donors, records, summaries }

const three_alike = "A 30 100; A 30 200; A 30 300"

test "every record has a turn in its own group before any looks further" (seed: Int) {
  given = "A 30 100; C 50 200; B 30 ?; A 31 ?"
  expect summaries(Survey(given, by_age, :at_most(1), :fair(seed)).fill())
    == ["200 from 1, level 1, distance 20", "100 from 0, level 0, distance 1"]
  expect donors(Survey(given, by_age, :at_most(1), :first_come).fill()) == [0, 1]
}

test "nobody is put out for another" (seed: Int) {
  survey = Survey("A 30 100; B 30 ?; A 31 ?", by_age, :at_most(1), :fair(seed))
  expect summaries(survey.fill()) == ["used_up", "100 from 0, level 0, distance 1"]
}

// How often each of the first `count` records is among the donors.
fn tally(chosen: [Size?], count: Size) -> List<Int> {
  List.filled_by(count, donor => Int(chosen.count(other => other == some(donor))))
}

test "ties are spread, but never to a donor that's farther" (seed: Int) {
  given = "{three_alike}; A 31 400{"; A 30 ?".repeat(7)}"
  outcomes = Survey(given, by_age, :unlimited, :fair(seed)).fill()
  used = tally(donors(outcomes), 4)
  expect used[..3].sorted() == [2, 2, 3] and used[3] == 0
}

test "a tie goes by the records that a donor fills, and not by its uses left" (seed: Int) {
  limits = ReuseLimit.per_record([0, 1, 5, 9, 9, 9, 9])
  given = "{three_alike}{"; A 30 ?".repeat(4)}"
  chosen = donors(Survey(given, by_age, limits, :fair(seed)).fill())
  expect chosen == [1, 2, 2, 2] or chosen == [2, 1, 2, 2]
}

test "the draw is fair over many seeds, and a seed repeats it" {
  given = "{three_alike}; A 30 ?"
  surveys = List.filled_by(3000, i => Survey(given, by_age, :unlimited, :fair(i + 1)))
  chosen = surveys.map(survey => donors(survey.fill())[0])
  expect tally(chosen, 3).all(times => 850 <= times <= 1150)
  for i, donor in chosen { expect donors(surveys[i].fill()) == [donor] }
}

test "the draw is fair over many towns in one call" {
  towns = List.filled_by(3000, n => "{n} 30 100; {n} 30 200; {n} 30 300; {n} 30 ?")
  borrowed = summaries(Survey(towns.join(";"), by_age, :unlimited, :fair(1)).fill())
  for income in ["100", "200", "300"] {
    expect 850 <= borrowed.count(summary => summary.starts_with(income)) <= 1150
  }
}

test "tied donors that fail the check don't tilt the draw" {
  given = records("A 30 0; A 30 100; A 30 0; A 30 0; A 30 200; A 30 300; A 30 ?")
  chosen = List.filled_by(3000, seed => {
    donors(fill(given, by_age, record => record[2] != :number(0), sharing: :fair(seed)))[0]
  })

  for donor, times in tally(chosen, 6) {
    expect if given[donor][2] == :number(0) { times == 0 } else { 850 <= times <= 1150 }
  }
}

test "bad input is refused with sharing too" {
  expect Survey("A 30 100; A ?", by_age, :at_most(1), :fair(1)).fill() fails :wrong_size(1, 2, 3)

  one_limit = Survey("A 30 100; A 30 ?", by_age, :per_record([1]), :fair(1))
  expect one_limit.fill() fails :wrong_limit_count(1, 2)
}
