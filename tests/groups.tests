import hotdeck { Filled, Sharing, fill }
import ./helpers { Survey, anything, by_first, donors, last_reason, records, within_five_years }

const region = 1
const town = 2
const widening: List<List<Size>> = [[region, town], [region], []]

// The first record's donor, and the level that it was found at.
fn found(text: Str) -> (Size, Size)? {
  outcomes = fill(records(text), by_first, record => record[3] != :text("bad"), widening)
  if outcomes[0] is :filled(Filled { donor, level, .. }) { (donor, level) } else { none }
}

test "a far donor in the same group beats a near one outside it" {
  expect found("30 north Ash ?; 30 north Elm a; 30 south Ash b; 80 north Ash c") == (3, 0)
}

test "the group widens one level at a time" {
  expect found("30 north Ash ?; 30 south Oak a; 80 north Elm b") == (2, 1)
  expect found("30 north Ash ?; 80 west Elm a; 30 south Oak b") == (2, 2)
}

test "the group widens when the check or the distance rejects all of its donors" {
  expect found("30 north Ash ?; 30 north Ash bad; old north Ash a; 80 north Elm b") == (3, 1)
}

test "a grouping is passed over if the record lacks one of its fields" {
  expect found("30 north ? ?; 30 south Ash a; 80 north Elm b") == (2, 1)
}

test "the search never goes beyond the last grouping" {
  given = records("30 north ?; 30 south a")
  expect donors(fill(given, by_first, anything, [[region]])) == [none]
}

test "groupings needn't be nested" {
  given = records("30 north Ash ?; 30 west Elm a; 80 south Ash b")
  expect donors(fill(given, by_first, anything, [[region], [town]])) == [2]
}

test "numbers are grouped by value, apart from text, and keep their sign" {
  var given = records("30 -0.0 ?; 30 x a; 30 0.5 b; 80 0 c")
  given[1][1] = :text("0")
  outcomes = fill(given, by_first, anything, [[1]])
  expect donors(outcomes) == [3]
  expect outcomes[0] is :filled(filled) and filled.values[1] is :number(zero) and 1.0 / zero < 0
}

test "case and spaces matter in a group" (sharing: Sharing) {
  var survey = Survey("a 30 100; A 30 200; A 30 ?", within_five_years, :at_most(1), sharing)
  survey.records[1][0] = :text("A ")
  survey.groupings = [[0]]
  expect last_reason(survey.fill()) == :no_donors
}
