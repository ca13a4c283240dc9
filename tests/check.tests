import hotdeck { Value, fill }
import ./helpers { by_first, donors, records }

// The fields are an age and an income.
fn no_child_earns(record: [Value]) -> Bool {
  record is [:number(age), :number(income)] and (age >= 16 or income == 0)
}

test "donors that would break the check are passed over for the nearest that doesn't" {
  given = records("15 ?; 3 0; 16 500; 17 600; 9 0; 21 0")
  expect donors(fill(given, by_first, no_child_earns)) == [4]
}

test "a record stays unfilled if every donor would break the check" {
  expect donors(fill(records("15 ?; 16 500; 17 600"), by_first, no_child_earns)) == [none]
}

test "a complete record isn't checked, and can lend what makes a valid record" {
  outcomes = fill(records("15 500; 16 ?; 40 900"), by_first, no_child_earns)
  expect outcomes[0] == :complete([:number(15), :number(500)])
  expect donors(outcomes) == [0]
}

test "the distance can bar donors that fail the check themselves" {
  outcomes = fill(
    records("15 500; 16 ?; 40 900"),
    (record, donor) => if no_child_earns(donor) { by_first(record, donor) } else { none },
    no_child_earns,
  )

  expect donors(outcomes) == [2]
}
