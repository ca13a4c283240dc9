// With sharing, who gets a donor at each grouping, and how ties are spread.

import hotdeck { ReuseLimit, fill }
import ./helpers { anything, by_age, donors, records, share, summaries, town_then_anywhere }

const three_alike = "A 30 100; A 30 200; A 30 300"

test "every record has a turn in its own group before any looks further" (seed: Int) {
  given = "A 30 100; C 50 200; B 30 ?; A 31 ?"
  expect summaries(share(given, seed))
    == ["200 from 1, level 1, distance 20", "100 from 0, level 0, distance 1"]
  expect donors(fill(records(given), by_age, anything, town_then_anywhere, :at_most(1))) == [0, 1]
}

test "nobody is put out for another" (seed: Int) {
  expect summaries(share("A 30 100; B 30 ?; A 31 ?", seed))
    == ["used_up", "100 from 0, level 0, distance 1"]
}

// How often each of the first `count` records is among the donors.
fn tally(chosen: [Size?], count: Size) -> List<Int> {
  List.filled_by(count, donor => Int(chosen.count(other => other == some(donor))))
}

test "ties are spread, but never to a donor that's farther" (seed: Int) {
  outcomes = share("{three_alike}; A 31 400{"; A 30 ?".repeat(7)}", seed, :unlimited)
  used = tally(donors(outcomes), 4)
  expect used[..3].sorted() == [2, 2, 3] and used[3] == 0
}

test "a tie goes by the records that a donor fills, and not by its uses left" (seed: Int) {
  limits = ReuseLimit.per_record([0, 1, 5, 9, 9, 9, 9])
  chosen = donors(share("{three_alike}{"; A 30 ?".repeat(4)}", seed, limits))
  expect chosen == [1, 2, 2, 2] or chosen == [2, 1, 2, 2]
}

test "the draw is fair over many seeds, and a seed repeats it" {
  given = "{three_alike}; A 30 ?"
  chosen = List.filled_by(3000, i => donors(share(given, i + 1, :unlimited))[0])
  expect tally(chosen, 3).all(times => 850 <= times <= 1150)
  for i, donor in chosen { expect donors(share(given, i + 1, :unlimited)) == [donor] }
}

test "the draw is fair over many towns in one call" {
  towns = List.filled_by(3000, n => "{n} 30 100; {n} 30 200; {n} 30 300; {n} 30 ?")
  borrowed = summaries(share(towns.join(";"), 1, :unlimited))
  for income in ["100", "200", "300"] {
    expect 850 <= borrowed.count(summary => summary.starts_with(income)) <= 1150
  }
}

test "tied donors that fail the check don't tilt the draw" {
  given = records("A 30 0; A 30 100; A 30 0; A 30 0; A 30 200; A 30 300; A 30 ?")
  chosen = List.filled_by(3000, seed => {
    donors(fill(given, by_age, record => record[2] != :number(0), sharing: :fair(seed)))[0]
  })

  for donor, times in tally(chosen, 6) {
    expect if given[donor][2] == :number(0) { times == 0 } else { 850 <= times <= 1150 }
  }
}

test "bad input is refused with sharing too" {
  expect share("A 30 100; A ?", 1) fails :wrong_size(1, 2, 3)
  expect share("A 30 100; A 30 ?", 1, :per_record([1])) fails :wrong_limit_count(1, 2)
}
