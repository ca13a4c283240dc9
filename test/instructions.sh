#!/bin/sh
# Runs a program that imports the package, once with today's and once with the baseline's. Today's
# has to give the same answers, in at most 3% more instructions. A busy machine changes no count.
#
# It draws small surveys, for each kind of distance. With --full-size, it runs six large ones.
set -eu

baseline=edb4a80
most_percent=103

scratch=$(mktemp -d)
trap 'rm -rf "$scratch"' EXIT

if ! command -v valgrind > /dev/null || ! git archive -o "$scratch/baseline.tar" "$baseline"; then
  echo "This needs valgrind, and commit $baseline in git's history." > "${SKIP_FILE:-/dev/stderr}"
  if [ -n "${SKIP_FILE:-}" ]; then exit 0; else exit 1; fi
fi

package=$PWD
cd "$scratch"
mkdir baseline
tar -xf baseline.tar -C baseline

# Creates the project $1, which imports the package in $2.
new_project() {
  stet new "$1" tool empty > log 2>&1 || { cat log; exit 1; }
  (cd "$1" && stet add "$2" stats/hotdeck) > log 2>&1 || { cat log; exit 1; }
}

new_project old "$scratch/baseline"
new_project new "$package"

cat > template <<'STET'
import random
import stats/hotdeck { ReuseLimit, Sharing, Value }

const town = 0
const job = 1
const age = 2

const age_weights: List<F64> = [0, 0, 1, 0]
const text_weights: List<F64> = [1, 1, 1, 0]

pub fn weighted(record: [Value?], donor: [Value], weights: [F64], cutoff: F64) -> F64? {
  var total = 0.0
  for field, weight in weights {
    if weight == 0 { continue }
    value = record[field] else continue
    if value is :number(a) and donor[field] is :number(b) {
      total += weight * (a - b).abs()
    } else if value != donor[field] {
      total += weight
    }
  }

  if total > cutoff { none } else { total }
}

pub fn constant_weights(record: [Value?], donor: [Value]) -> F64? {
  weighted(record, donor, age_weights, 5)
}

pub fn text_too(record: [Value?], donor: [Value]) -> F64? {
  weighted(record, donor, text_weights, 5)
}

// This is the README's distance, but with a cutoff.
pub fn plain(record: [Value?], donor: [Value]) -> F64? {
  if record[age] is none { return 0 }
  some(:number(a)) = record[age] else return none
  :number(b) = donor[age] else return none
  if (a - b).abs() <= 5 { (a - b).abs() } else { none }
}

// `young_gaps` is the percentage of those under 49 who lack an income. Half of all the people do.
fn survey(people: Int, groups: Int, young_gaps: Int) -> List<List<Value?>> {
  var rng = random.new(1), records = List<List<Value?>>()
  for _ in 0..people {
    years = 18 + rng.below(62)
    chance = if years < 49 { young_gaps } else { 100 - young_gaps }
    pay: Value? = if rng.below(100) < chance { none } else { :number(F64(rng.below(90_000))) }
    home = rng.below(groups)
    work = rng.below(groups)
    records.push([:text("town {home}"), :text("job {work}"), :number(F64(years)), pay])
  }

  records
}

// Each argument is a name and a number, as in people=100.
fn setting(name: Str, usual: Int) -> Int {
  for arg in Env.args() {
    if arg.strip_prefix("{name}=") is some(text) { return text.to_int() else panic("not a number") }
  }

  usual
}

fn main() {
  groups = setting("groups", 12)
  records = survey(setting("people", 12_000), groups, setting("young_gaps", 60))
  groupings: List<List<Size>> = if groups == 1 { [[town]] } else { [[town], [job]] }
  sharing: Sharing = if setting("shared", 1) == 1 { :fair(setting("seed", 1)) } else { :first_come }
  limit = ReuseLimit.at_most(setting("limit", 1))
  weights = [setting("town", 0), setting("job", 0), setting("age", 1)].map(weight => F64(weight))
  cutoff = F64(setting("cutoff", 5))
  Console.print("given weights {weights} and cutoff {cutoff}")
  for outcome in hotdeck.fill(records, DISTANCE, _ => true, groupings, limit, sharing) {
    match outcome {
      :complete(_) => {}
      :filled(filled) => Console.print("{filled.donor} {filled.level} {filled.distance}")
      :unfilled(unfilled) => Console.print(unfilled.reason.name)
    }
  }
}
STET

# Builds the program $1, whose distance is $2. The compiler fits `fill` to its callers, so each
# program calls it only once, as a user's would.
build() {
  for version in old new; do
    sed "s/DISTANCE/$2/" template > "$version/src/main.stet"
    (cd "$version" && stet build -o "tmp/$1") > log 2>&1 || { cat log; exit 1; }
  done
}

# Runs both versions of the program $1, with the settings that follow it.
compare() {
  program=$1
  shift
  for version in old new; do
    valgrind --tool=cachegrind --cache-sim=no --cachegrind-out-file="$version/counts" \
      "$version/tmp/$program" "$@" > "$version/answers" 2> log || { cat log; exit 1; }
  done

  cmp old/answers new/answers
  before=$(sed -n 's/^summary: //p' old/counts)
  now=$(sed -n 's/^summary: //p' new/counts)
  verdict=ok
  [ $((now * 100)) -le $((before * most_percent)) ] || { verdict="TOO SLOW"; status=1; }
  echo "$verdict: $((now * 100 / before))%, $now instructions against $before: $program $*"
}

# Sets `drawn` to a number from $1 to $2. Every run draws the same numbers.
state=1
draw() {
  state=$((state * 48271 % 2147483647))
  drawn=$(($1 + state % ($2 - $1 + 1)))
}

# Sets `shape` to a survey's settings. Its donors are scarce, at least among the young.
draw_shape() {
  shape="people=3000"
  draw 1 40; shape="$shape groups=$drawn"
  draw 1 2; shape="$shape limit=$drawn"
  draw $((30 + 20 * drawn)) $((45 + 20 * drawn)); shape="$shape young_gaps=$drawn"
  draw 1 1000; shape="$shape seed=$drawn"
}

build given_weights '(a, b) => weighted(a, b, weights, cutoff)'
for distance in constant_weights text_too plain; do build $distance $distance; done

status=0
if [ "${1:-}" = --full-size ]; then
  compare given_weights people=100000 groups=100
  compare given_weights people=12000 groups=12
  compare constant_weights people=12000 groups=12
  compare text_too people=12000 groups=12
  compare plain people=12000 groups=12
  compare given_weights people=10000 groups=1 young_gaps=50 shared=0
else
  for distance in given_weights constant_weights text_too plain; do
    for shared in 0 1 1 1; do
      draw_shape
      compare $distance $shape shared=$shared
    done
  done
fi

exit $status
