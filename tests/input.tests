import hotdeck { Problem, Sharing, fill }
import ./helpers { Survey, anything, by_first, records, within_five_years }

test "records of different sizes are refused" {
  expect fill(records("1 a; 2 b; 3"), by_first, anything) fails :wrong_size(2, 1, 2)
  expect "{Problem.wrong_size(2, 1, 2)}" == "record 2 has 1 field, but the first has 2"
}

test "a NaN isn't taken for an observed value" {
  var given = records("1 ? 5; 2 b 6")
  given[1][2] = :number(0.0 / 0.0)
  expect fill(given, by_first, anything) fails :nan_value(1, 2)
  expect "{Problem.nan_value(1, 2)}" == "field 2 of record 1 is NaN; use none for a gap"
}

test "a distance that's NaN is refused" {
  expect fill(records("1 ?; 2 b"), (_, _) => 0.0 / 0.0, anything) fails :nan_distance(0, 1)
  expect "{Problem.nan_distance(0, 1)}" == "the distance from record 0 to record 1 is NaN"
}

test "an empty list of groupings is refused" {
  expect fill(records("1 ?; 2 b"), by_first, anything, groupings: []) fails :no_groupings
  expect "{Problem.no_groupings}"
    == "there are no groupings; use [[]] to put all the records in one group"
}

test "a grouping by a field that isn't there is refused, even if it wouldn't be reached" {
  expect fill(records("1 ?; 2 b"), by_first, anything, [[], [0, 2]]) fails :unknown_field(1, 2)
  expect "{Problem.unknown_field(1, 2)}" == "grouping 1 names field 2, which no record has"
}

test "a list of reuse limits needs one for each record" {
  count: Size = each(1, 3)
  limits = List.filled(count, Size(1))
  expect fill(
    records("1 ?; 2 b"),
    by_first,
    anything,
    reuse_limit: :per_record(limits),
  ) fails :wrong_limit_count(count, 2)

  expect "{Problem.wrong_limit_count(count, 2)}"
    == "the list of reuse limits has size {count}, but the list of records has size 2"
}

test "records with no fields are complete, but can't be grouped by one" (sharing: Sharing) {
  survey = Survey { records: [[], []], distance: within_five_years, limit: :at_most(1), sharing }
  expect Survey { ..survey, groupings: [[]] }.fill() == [:complete([]), :complete([])]
  expect Survey { ..survey, groupings: [[0]] }.fill() fails :unknown_field(0, 0)
  expect "{Problem.unknown_field(0, 0)}" == "grouping 0 names field 0, which no record has"
}
