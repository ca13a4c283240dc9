// Chooses nearly all of the donors in one large group, checks the outcomes and prints the times.
// The optional argument is half the number of records.

import hotdeck { Choice, Sharing, Value }

const unchosen_count = 100

data Usage {}
data BrokenRule { record: Size }
data TooSlow {}

fn main() {
  half = match Env.args().map(word => word.to_int()) {
    [] => 250_000
    [some(n)] if n >= unchosen_count => n
    else => fail Usage {}
  }

  // The first half lack an income, and each donor's is its position.
  records: List<List<Value?>> = List.filled_by(2 * half, at => {
    [:text("Ashby"), if at < half { none } else { some(:number(F64(at))) }]
  })

  // The choices take the donors that the first records would get, and leave them the last ones.
  choices =
    List.filled_by(half - unchosen_count, i => { Choice { record: half - 1 - i, donor: half + i } })

  for sharing in [Sharing.first_come, :fair(1)] {
    start = Clock.monotonic()
    outcomes = hotdeck.fill(records, (_, _) => 0.0, _ => true, [[0]], :at_most(1), sharing, choices)
    time = Clock.monotonic() - start
    Console.print("{choices.size} choices, {sharing}: {time}")
    for at in 0..half {
      :filled(filled) = outcomes[at] else fail BrokenRule { record: at }
      is_right = if at < unchosen_count {
        filled.donor >= 2 * half - unchosen_count
      } else {
        filled.donor == 2 * half - 1 - at
      }

      if not is_right or filled.values[1] != :number(F64(filled.donor)) {
        fail BrokenRule { record: at }
      }
    }

    if time > 20s { fail TooSlow {} }
  }
}
