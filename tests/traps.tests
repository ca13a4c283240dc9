// Two inputs that a caller may mean otherwise, which README.md warns of.

import hotdeck { Sharing, Value }
import ./helpers { Survey, summaries, within_five_years }

fn infinite_beyond_five_years(record: [Value?], donor: [Value]) -> F64? {
  within_five_years(record, donor) else F64.infinity()
}

test "an infinite distance doesn't rule a donor out, but none does" (sharing: Sharing) {
  given = "A 30 100; A 80 200; A 30 ?; A 31 ?"
  expect summaries(Survey(given, infinite_beyond_five_years, :at_most(1), sharing).fill())
    == ["100 from 0, level 0, distance 0", "200 from 1, level 0, distance {F64.infinity()}"]
  expect summaries(Survey(given, within_five_years, :at_most(1), sharing).fill())
    == ["100 from 0, level 0, distance 0", "used_up"]
}

test "empty text is lent like any value, but none is a gap" (sharing: Sharing) {
  var survey = Survey("A 30 ?; A 40 200; A 31 ?", infinite_beyond_five_years, :at_most(1), sharing)
  expect summaries(survey.fill())[0].starts_with("200 from 1")

  survey.records[0][2] = :text("")
  expect summaries(survey.fill()) == [" from 0, level 0, distance 1"]
}
