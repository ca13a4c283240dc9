// Two inputs that a caller may mean otherwise, which README.md warns of.

import hotdeck { Sharing, Value, fill }
import ./helpers { anything, records, summaries, town_then_anywhere, within_five_years }

fn infinite_beyond_five_years(record: [Value?], donor: [Value]) -> F64? {
  within_five_years(record, donor) else F64.infinity()
}

fn fill_once(
  given: [List<Value?>],
  distance: pure fn([Value?], [Value]) -> F64?,
  sharing: Sharing,
) -> List<Text> {
  summaries(fill(given, distance, anything, town_then_anywhere, :at_most(1), sharing))
}

test "an infinite distance doesn't rule a donor out, but none does" (sharing: Sharing) {
  given = records("A 30 100; A 80 200; A 30 ?; A 31 ?")
  expect fill_once(given, infinite_beyond_five_years, sharing)
    == ["100 from 0, level 0, distance 0", "200 from 1, level 0, distance {F64.infinity()}"]
  expect fill_once(given, within_five_years, sharing)
    == ["100 from 0, level 0, distance 0", "used_up"]
}

test "empty text is lent like any value, but none is a gap" (sharing: Sharing) {
  var given = records("A 30 ?; A 40 200; A 31 ?")
  expect fill_once(given, infinite_beyond_five_years, sharing)[0].starts_with("200 from 1")

  given[0][2] = :text("")
  expect fill_once(given, infinite_beyond_five_years, sharing) == [" from 0, level 0, distance 1"]
}
