// With sharing, what a draw depends on, and that it's fair.

import hotdeck { Value, fill }
import random
import ./cases { Case, random_case, scarce_case }
import ./choices_model { with_choices }
import ./helpers { Survey, anything, by_age, donors, records, summaries, tally, within_five_years }

// ## What a draw depends on

test "the seeds -1 to 8 each draw a known donor" {
  given = "A 30 100; A 30 200; A 30 300; A 30 ?"
  surveys = List.filled_by(10, i => Survey(given, within_five_years, :at_most(1), :fair(i - 1)))
  expect surveys.map(survey => donors(survey.fill())[0]) == [0, 0, 2, 2, 0, 1, 0, 0, 2, 1]
}

test "a choice in one town doesn't redraw another, even with anywhere last" {
  given = "A 30 100; A 30 200; A 30 ?; B 30 300; B 30 400; B 30 500; B 30 ?"
  for seed in 1..=1000 {
    survey = Survey(given, within_five_years, :unlimited, :fair(seed))
    unchosen = survey.fill()
    for donor in 0..2 { expect survey.fill(choices: [(2, donor)])[6] == unchosen[6] }
  }
}

test "a record draws the same donor when another drops out of the tie" {
  given = "A 30 100; A 30 200; A 30 300; A 30 ?; A 31 ?"
  for seed in 1..=1000 {
    survey = Survey(given, within_five_years, :at_most(1), :fair(seed))
    unchosen = survey.fill()
    :filled(filled) = unchosen[4] else panic("there are donors to spare")
    expect survey.fill(choices: [(4, filled.donor)]) == unchosen
  }
}

test "a town's outcomes don't depend on the choices in other towns" (seed: u64) {
  for given in [random_case(seed), scarce_case(seed)] {
    case = with_choices(Case { ..given, groupings: [[0]] })
    outcomes = case.shared_out()
    towns = case.records.map(record => record[0])
    for at, town in towns {
      if towns[..at].has(town) { continue }
      choices = case.choices.filter(choice => towns[choice.record] == town)
      for other, outcome in Case { ..case, choices }.shared_out() {
        if towns[other] == town { expect outcome == outcomes[other] }
      }
    }
  }
}

// The records at even positions are donors, and each record's first field is its position.
const numbered: List<List<Value?>> = List.filled_by(24, at => {
  [some(:number(F64(at))), if at % 2 == 0 { some(:text("lent")) } else { none }]
})

// Each pair is a record and a donor that will do for it. They're all equally near.
fn draw_among(pairs: [(Int, Int)], seed: Int) -> List<Size?> {
  outcomes = fill(numbered, (a, b) => listed(pairs, a, b), anything, sharing: :fair(seed))
  outcomes.map(outcome => if outcome is :filled(filled) { some(filled.donor) } else { none })
}

fn listed(pairs: [(Int, Int)], record: [Value?], donor: [Value]) -> F64? {
  pair = (record[0], donor[0])
  if pairs.any(((a, b)) => pair == (some(:number(F64(a))), :number(F64(b)))) { 0 } else { none }
}

test "a draw holds whatever the other records do, and whichever losers drop out" (seed: Int) {
  var rng = random.new(seed)
  all_donors = List.filled_by(12, i => 2 * i)
  watched = 1 + 2 * rng.below(12)
  tied = rng.sample(all_donors, 1 + rng.below(8))
  winner = draw_among(tied.map(donor => (watched, donor)), seed)[watched] else panic("it has a tie")

  kept = tied.filter(donor => donor == winner or rng.chance(0.5))
  var pairs = kept.map(donor => (watched, donor))
  for other in 1..24 by 2 {
    for donor in all_donors {
      if other != watched and not kept.has(donor) and rng.chance(0.5) { pairs.push((other, donor)) }
    }
  }

  expect draw_among(pairs, seed)[watched] == some(winner)
}

// ## That draws are fair

test "the draw is fair over many seeds, and a seed repeats it" {
  given = "A 30 100; A 30 200; A 30 300; A 30 ?"
  surveys = List.filled_by(3000, i => Survey(given, by_age, :unlimited, :fair(i + 1)))
  drawn = surveys.map(survey => donors(survey.fill())[0])
  expect tally(drawn, 3).all(times => 850 <= times <= 1150)
  for i, donor in drawn { expect donors(surveys[i].fill()) == [donor] }
}

test "the draw is fair over many towns in one call" {
  towns = List.filled_by(3000, n => "{n} 30 100; {n} 30 200; {n} 30 300; {n} 30 ?")
  borrowed = summaries(Survey(towns.join(";"), by_age, :unlimited, :fair(1)).fill())
  for income in ["100", "200", "300"] {
    expect 850 <= borrowed.count(summary => summary.starts_with(income)) <= 1150
  }
}

test "tied donors that fail the check don't tilt the draw" {
  given = records("A 30 0; A 30 100; A 30 0; A 30 0; A 30 200; A 30 300; A 30 ?")
  drawn = List.filled_by(3000, seed => {
    donors(fill(given, by_age, record => record[2] != :number(0), sharing: :fair(seed)))[0]
  })

  for donor, times in tally(drawn, 6) {
    expect if given[donor][2] == :number(0) { times == 0 } else { 850 <= times <= 1150 }
  }
}

// What became of the records with gaps, for each of the seeds 1 to 3,000.
fn over_many_seeds(text: Str) -> List<List<Text>> {
  List.filled_by(3000, i => {
    summaries(Survey(text, within_five_years, :at_most(1), :fair(i + 1)).fill())
  })
}

test "a stranded record draws among tied donors" {
  runs = over_many_seeds("A 30 100; A 30 200; A 36 300; A 32 ?; A 32 ?; A 27 ?")
  expect runs.all(run => not run.has("used_up"))
  for lent in ["100 from 0", "200 from 1"] {
    expect 1350 <= runs.count(run => run[2].starts_with(lent)) <= 1650
  }
}

test "a displaced record draws among tied donors" {
  runs = over_many_seeds("A 24 100; A 30 200; A 30 300; A 36 400; A 26 ?; A 32 ?; A 32 ?; A 21 ?")
  expect runs.all(run => not run.has("used_up") and run[3].starts_with("100 from 0"))
  for lent in ["200 from 1", "300 from 2"] {
    expect 1350 <= runs.count(run => run[0].starts_with(lent)) <= 1650
  }
}

test "two records draw independently among the same donors" {
  var pairs = Map<(Size?, Size?), Int>()
  for seed in 1..=900 {
    first = draw_among([(1, 0), (1, 2), (1, 4)], seed)[1]
    second = draw_among([(3, 0), (3, 2), (3, 4)], seed)[3]
    pairs.increment((first, second))
  }

  expect pairs.size == 9 and pairs.all((_, times) => 65 <= times <= 135)
}

// Nothing but their places tells twins apart, so whatever ties they meet, at a turn or anywhere in
// a chain, a record should end with each as often as with the other.
test "no donor wins for standing earlier than its twin" {
  set_time_limit(120s)
  var rng = random.new(each(0..12))
  limit = 1 + rng.below(2)
  twins = List.filled_by(5, i => "{rng.below(2)} {20 + 4 * i} 100;".repeat(2))
  seekers = List.filled_by(10 * limit, _ => "{rng.below(2)} {16 + rng.below(25)} ?")
  given = twins.join("") + seekers.join(";")

  var taken = Map<(Size, Size), Int>()
  for seed in 1..=300 {
    for at, outcome in Survey(given, within_five_years, :at_most(limit), :fair(seed)).fill() {
      if outcome is :filled(filled) { taken.increment((at, filled.donor)) }
    }
  }

  for (at, donor), times in taken {
    other = taken.get((at, donor ^ 1)) else 0
    expect (times - other).pow(2) <= 16 * (times + other)  // Four standard deviations.
  }
}
