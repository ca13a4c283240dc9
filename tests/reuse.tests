import hotdeck { ReuseLimit, fill }
import ./helpers { anything, by_first, donors, records }

fn donors_under(reuse_limit: ReuseLimit) -> List<Size?> {
  given = records("30 a b; 50 c d; 33 ? ?; 32 ? ?; 31 ? ?; 30 ? ?; 30 ? ?")
  donors(fill(given, by_first, anything, reuse_limit: reuse_limit))
}

test "with no limit, one donor can fill every record" {
  expect donors_under(:unlimited) == [0, 0, 0, 0, 0]
}

test "a limit counts records and not fields, and the earlier records are served first" {
  expect donors_under(:at_most(2)) == [0, 0, 1, 1, none]
  expect donors_under(:at_most(0)) == [none, none, none, none, none]
}

test "each donor can have a limit of its own" {
  expect donors_under(:per_record([1, 3, 9, 9, 9, 9, 9])) == [0, 1, 1, 1, none]
}

test "the group widens when its donors are used up, and a limit holds across groupings" {
  given = records("30 north a; 30 south b; 30 north ?; 30 north ?; 30 south ?")
  expect donors(fill(given, by_first, anything, [[1], []], :at_most(1))) == [0, 1, none]
}

test "a donor that the check turns down hasn't been used" {
  outcomes = fill(
    records("30 a; 9 ?; 31 ?"),
    by_first,
    record => record[0] != :number(9),
    reuse_limit: :at_most(1),
  )

  expect donors(outcomes) == [none, 0]
}
