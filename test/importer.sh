#!/bin/sh
# Adds the package to a new project that must not panic. `stet add` proves the package's guards
# afresh, and can reject one that `stet prove` accepts here. The project also relies on one of
# `fill`'s claims, which is then proved again for its own closures.
set -eu

package=$PWD
scratch=$(mktemp -d)
trap 'rm -rf "$scratch"' EXIT
stet new "$scratch/app" tool empty
cd "$scratch/app"

told=$(stet add "$package" stats/hotdeck 2>&1) || { echo "$told"; exit 1; }
if echo "$told" | grep -E 'panic|unproved'; then exit 1; fi

cat > src/main.stet <<'STET'
must not panic

import stats/hotdeck { Outcome, Value }

fn years_apart(record: [Value?], donor: [Value]) -> F64? {
  if record is [some(:number(a)), ..] and donor is [:number(b), ..] { (a - b).abs() } else { none }
}

fn impute(records: [List<Value?>]) -> List<Outcome> {
  claim if succeeds {
    result.size == records.size
      and every at in 0..records.size { hotdeck.is_faithful(records, records[at], result[at]) }
  }

  hotdeck.fill(records, years_apart, record => record.size == 2)
}

fn main() -> u8 {
  records: List<List<Value?>> = [[:number(30), none], [:number(31), :text("rents")]]
  outcomes = impute(records)
  if outcomes is [:filled(filled), _] and filled.donor == 1 { 0 } else { 1 }
}
STET

stet prove --thorough
stet run
