import hotdeck { Filled, Sharing, Unfilled, Value, fill }
import ./helpers { Survey, anything, by_age, by_first, donors, records, summaries }

test "every gap is filled from the nearest donor, and marked" {
  outcomes = fill(records("20 rents 100; 38 ? ?; 40 owns 300"), by_first, anything)
  expect outcomes == [
    :complete([:number(20), :text("rents"), :number(100)]),
    :filled(Filled {
      values: [:number(38), :text("owns"), :number(300)],
      is_borrowed: [false, true, true],
      donor: 2,
      level: 0,
      distance: 2,
    }),
    :complete([:number(40), :text("owns"), :number(300)]),
  ]
}

test "a tie goes to the earlier donor" {
  expect donors(fill(records("50 a; 31 b; 30 ?; 29 c"), by_first, anything)) == [1]
}

test "a record that had a gap never lends, even once it's filled" {
  expect donors(fill(records("90 a b; 30 c ?; 30 ? d"), by_first, anything)) == [0, 0]
}

test "a record with no donor comes back as it was" {
  outcomes = fill(records("30 ?"), by_first, anything)
  expect outcomes == [:unfilled(Unfilled { values: [:number(30), none], reason: :no_donors })]
}

test "the distance can rule a donor out" {
  expect donors(fill(records("unknown a; 30 ?; 90 b"), by_first, anything)) == [2]
}

test "a record with nothing but gaps is filled, at any distance" {
  distance = each(0.0, -1.0, F64.infinity())
  expect donors(fill(records("? ?; 1 a"), (_, _) => distance, anything)) == [1]
}

fn minus_years_apart(record: [Value?], donor: [Value]) -> F64? { -(try by_age(record, donor)) }

test "the most negative distance is the nearest" (sharing: Sharing) {
  survey = Survey("A 30 100; A 40 200; A 31 ?", minus_years_apart, :at_most(1), sharing)
  expect summaries(survey.fill()) == ["200 from 1, level 0, distance -9"]
}

test "no records give no outcomes" { expect fill([], by_first, anything).is_empty() }
