// With sharing, what a draw depends on.

import hotdeck { Choice, Outcome, ReuseLimit, fill }
import ./helpers { anything, records, town_then_anywhere, within_five_years }

fn share_after(choices: [Choice], text: Str, seed: Int, limit: ReuseLimit) -> List<Outcome> {
  given = records(text)
  fill(given, within_five_years, anything, town_then_anywhere, limit, :fair(seed), choices)
}

test "a choice in one town doesn't redraw another, even with anywhere last" {
  given = "A 30 100; A 30 200; A 30 ?; B 30 300; B 30 400; B 30 500; B 30 ?"
  for seed in 1..=1000 {
    unchosen = share_after([], given, seed, :unlimited)
    for donor in 0..2 {
      expect share_after([Choice { record: 2, donor }], given, seed, :unlimited)[6] == unchosen[6]
    }
  }
}

test "a record draws the same donor when another drops out of the tie" {
  given = "A 30 100; A 30 200; A 30 300; A 30 ?; A 31 ?"
  for seed in 1..=1000 {
    unchosen = share_after([], given, seed, :at_most(1))
    :filled(filled) = unchosen[4] else panic("there are donors to spare")
    choice = Choice { record: 4, donor: filled.donor }
    expect share_after([choice], given, seed, :at_most(1)) == unchosen
  }
}
