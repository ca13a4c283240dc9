#!/bin/sh
# Callers copy the README's example, so this tries it in a new project, on other records too.
set -eu

package=$PWD
scratch=$(mktemp -d)
trap 'rm -rf "$scratch"' EXIT

# Prints the README's fenced block in the given language.
block() { sed -n '/^```'"$1"'$/,/^```$/p' "$package/README.md" | grep -v '^```'; }

# These are the README's own commands, but with the new project in the scratch folder.
eval "$(block sh | sed 's|\.\./survey|"$scratch/survey"|')"

block stet > src/main.stet
stet run > "$scratch/printed"
block text | diff - "$scratch/printed"

# Writes the example with the README's added line for the given argument.
add_line() {
  block diff | sed -n "/^+ *$1:/s/^+//p" > "$scratch/added"
  block stet | sed "/reuse_limit:/r $scratch/added" > src/main.stet
  grep -q "$1:" src/main.stet
}

# With the line that turns sharing on, these records get the same donors.
add_line sharing
stet run | diff - "$scratch/printed"

add_line choices
stet run > "$scratch/chosen"
diff - "$scratch/chosen" <<'TEXT'
[Ashby, 17, 6000]
[Elmton, 9, 0]
not filled: every donor that would do has reached its reuse limit
[Ashby, 19, 0] borrowed [false, false, true] from record 1
[Ashby, 20, 6000] borrowed [false, false, true] from record 0
TEXT

cat > src/main.tests <<'STET'
import stats/hotdeck { Value }

const adult: List<Value?> = [:text("Ashby"), :number(40), :number(6000)]

test "a missing age is filled" {
  ageless: List<Value?> = [:text("Ashby"), none, :number(500)]
  outcomes = hotdeck.fill([adult, ageless], years_apart, no_child_earns)
  expect outcomes[1] is :filled(filled) and filled.values[age] == :number(40)
}

test "an adult is filled from another, whichever fields are gaps" {
  record = adult.map(value => if each(false, true) { value } else { none })
  outcomes = hotdeck.fill([adult, record], years_apart, no_child_earns, [[town], []])
  expect outcomes[1] is not :unfilled(_)
}
STET

stet test
