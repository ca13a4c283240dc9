import hotdeck { Outcome, Reason, fill }
import ./helpers { by_first, last_reason, records }

// Looks only in the same region, and uses each donor once.
fn fill_by_region(text: Str) -> List<Outcome> {
  fill(records(text), by_first, record => record[2] != :text("bad"), [[1]], :at_most(1))
}

test "no donors: the group has none, or is unknown" {
  expect last_reason(fill_by_region("30 south a; 30 north ?")) == :no_donors
  expect last_reason(fill_by_region("30 south a; 30 ? ?")) == :no_donors
}

test "all rejected: a higher limit wouldn't have helped" {
  expect last_reason(fill_by_region("30 north bad; old north a; 30 north ?")) == :all_rejected
  expect last_reason(fill_by_region("30 north a 1; 30 north ? 2; 30 north bad ?")) == :all_rejected
}

test "used up: a higher limit would have helped" {
  expect last_reason(fill_by_region("30 north bad; 80 north a; 30 north ?; 30 north ?")) == :used_up
}

test "each reason is put in its own words" {
  expect "{Reason.no_donors}" == "none of its groups has a complete record"
  expect "{Reason.all_rejected}" == "the distance or the check rejects every donor in its groups"
  expect "{Reason.used_up}" == "every donor that would do has reached its reuse limit"
}
