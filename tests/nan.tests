// When a NaN distance fails the call, and when it doesn't.

import hotdeck { Outcome, ReuseLimit, Value, fill }
import ./helpers { by_first, donors, last_reason, records }

// The distance is NaN if the donor's first field is "odd", or if the record's is.
fn nan_if_odd(record: [Value?], donor: [Value]) -> F64? {
  is_odd = record[0] == :text("odd") or donor[0] == :text("odd")
  if is_odd { 0.0 / 0.0 } else { by_first(record, donor) }
}

// Looks in the same town, and then in the same region.
fn fill_under(limit: ReuseLimit, text: Str) -> List<Outcome> {
  fill(records(text), nan_if_odd, record => record[3] != :text("bad"), [[1, 2], [1]], limit)
}

test "a NaN counts even if another donor in the group would do" {
  given = "30 north Ash ?; 30 north Ash a; odd north Ash b"
  expect fill_under(:unlimited, given) fails :nan_distance(0, 2)
}

test "a NaN counts even if the check would reject its donor" {
  given = "30 north Ash ?; odd north Ash bad; 30 north Ash a"
  expect fill_under(:unlimited, given) fails :nan_distance(0, 1)
}

test "a NaN in a wider group counts only if the search gets there" {
  given = "odd north Elm a; 30 north Ash b; 30 north Ash ?; 30 north Ash ?"
  expect donors(fill_under(:at_most(2), given)) == [1, 1]
  expect fill_under(:at_most(1), given) fails :nan_distance(3, 0)
}

test "a NaN outside the record's groups doesn't count" {
  expect last_reason(fill_under(:unlimited, "odd south Oak a; 30 north Ash ?")) == :no_donors
}

test "a NaN to a donor whose limit is 0 doesn't count, whether or not another fills the record" {
  limit = ReuseLimit.per_record([0, 1, 0])
  expect donors(fill_under(limit, "odd north Ash a; 30 north Ash b; 30 north Ash ?")) == [1]

  outcomes = fill_under(limit, "odd north Ash a; 30 north Ash bad; 30 north Ash ?")
  expect last_reason(outcomes) == :all_rejected
}

test "a NaN to a donor that earlier records used up doesn't count" {
  given = "30 north Ash a; 30 north Ash ?; odd north Ash ?"
  expect last_reason(fill_under(:at_most(1), given)) == :all_rejected
  expect fill_under(:at_most(2), given) fails :nan_distance(2, 0)
}

test "a NaN to one used-up donor doesn't hide another that would do, in either order" {
  pair = each("odd north Ash a; 30 north Ash b", "30 north Ash b; odd north Ash a")
  expect last_reason(fill_under(:at_most(0), "{pair}; 30 north Ash ?")) == :used_up
}
