// A field that neither the distance nor the check reads should cost little more than copying it.
// This draws surveys of many shapes, and times each with and without 100 such fields.

import hotdeck { ReuseLimit, Sharing, Value }
import random
import ./surveys { income, spends_within_income, town, within_five_years }

const job = 4

// The right code takes one or two times as long, so this leaves room for a busy machine.
const most_slowdown = 5

data TooSlow { shape: Shape, sharing: Sharing }

data Shape {
  ages: Size,
  gap_percent: Size,
  limit: Size,
  top_spending: Size,  // Above 90,000, no donor will do for some.
  is_sorted: Bool,
  groupings: List<List<Size>>,
}

fn Shape.drawn(edit rng: random.Rng) -> Shape {
  limit = 1 + rng.below(3)
  Shape {
    ages: 1 + rng.below(30),
    gap_percent: 100 * limit / (limit + 1) + rng.between(-5, 5),
    limit,
    top_spending: rng.between(80_000, 130_000),
    is_sorted: rng.chance(0.5),
    groupings: if rng.chance(0.5) { [[town]] } else { [[town], [job]] },
  }
}

fn Shape.survey(self, edit rng: random.Rng) -> List<List<Value?>> {
  var amounts = List.filled_by(3000, _ => rng.below(@top_spending))
  if @is_sorted { amounts.sort() }
  amounts.map(spent => {
    home = rng.below(3)
    work = rng.below(3)
    years = F64(rng.below(@ages))
    has_gap = rng.below(100) < @gap_percent
    pay: Value? = if has_gap { none } else { :number(F64(rng.below(90_000))) }
    [:text("town {home}"), :number(years), pay, :number(F64(spent)), :text("job {work}")]
  })
}

// The best of three runs.
fn time_of(
  records: [List<Value?>],
  groupings: [List<Size>],
  limit: ReuseLimit,
  sharing: Sharing,
) -> Duration {
  var best = 1h
  for _ in 0..3 {
    start = Clock.monotonic()
    _ = hotdeck.fill(records, within_five_years, spends_within_income, groupings, limit, sharing)
    best = min(best, Clock.monotonic() - start)
  }

  best
}

fn main() {
  var rng = random.new(1)
  answers: List<Value?> = List.filled_by(100, k => some(:text("answer {k}")))
  for _ in 0..8 {
    shape = Shape.drawn(edit rng)
    narrow = shape.survey(edit rng)
    wide = narrow.map(record => record + answers)

    // No record with a gap has a group here, so they're only copied.
    copying = time_of(wide, [[income]], :unlimited, :first_come)
    for sharing in [Sharing.first_come, :fair(1)] {
      fair_time = copying + time_of(narrow, shape.groupings, :at_most(shape.limit), sharing)
      time = time_of(wide, shape.groupings, :at_most(shape.limit), sharing)
      Console.print("{sharing}: {time}, against {fair_time}")
      if time > fair_time * most_slowdown { fail TooSlow { shape, sharing } }
    }
  }
}
