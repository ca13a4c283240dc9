// Compares sharing with a slow model of its rules, which shares no code with it. The model works
// out the same lots for its draws, so it also pins what a seed gives.

import hotdeck { Filled, Outcome, Problem, Reason, Unfilled, fill }
import random
import ./cases { Case, crossing_case, ending_of, odd_case, random_case, scarce_case }
import ./choices_model { careless_case, chosen_ways, with_choices }

data Loan { record: Size, way: Filled }

type Model {
  case: Case,
  ways: List<List<Filled>>,  // For each record, every way to fill it, the best first.
  loans: List<Loan> = [],    // In the order that they were made.
  longest_chain: Int = 0,
}

fn Case.group(self, at: Size, fields: [Size]) -> List<Size> {
  List.filled_by(@records.size, donor => Size(donor)).filter(donor => {
    other = @records[donor]
    not other.has(none) and fields.all(field => other[field] == @records[at][field])
  })
}

fn Case.lot(self, at: Size, donor: Size) -> u64 {
  var outer = random.stream(@salt, at)
  var inner = random.stream(outer.next(), donor)
  inner.next()
}

fn Case.ways(self, at: Size) -> List<Filled> {
  record = @records[at]
  if not record.has(none) { return [] }
  var ways = List<Filled>()
  for level, fields in @groupings {
    for donor in @group(at, fields) {
      if ways.any(way => way.donor == donor) { continue }
      lent = @records[donor].filter_map(value => value)
      distance = @distance(record, lent) else continue
      values = List.filled_by(record.size, field => record[field] else lent[field])
      if distance.is_nan() or not @is_valid(values) { continue }
      is_borrowed = record.map(value => value is none)
      ways.push(Filled { values, is_borrowed, donor, level, distance })
    }
  }

  ways.sorted_by(way => (way.level, way.distance, @lot(at, way.donor)))
}

fn Case.is_chosen(self, at: Size) -> Bool { @choices.any(choice => choice.record == at) }

fn Model.fills(self, donor: Size) -> Int { @loans.count(loan => loan.way.donor == donor) }

fn Model.has_use_left(self, donor: Size) -> Bool { @case.allows(donor, @fills(donor) + 1) }

fn Model.is_unfilled(self, at: Size) -> Bool {
  @case.records[at].has(none) and @loans.all(loan => loan.record != at)
}

fn Model.lend(edit self, record: Size, way: Filled) {
  @loans.retain(loan => loan.record != record)
  @loans.push(Loan { record, way })
}

fn Model.take_best(edit self, at: Size) {
  left = @ways[at].filter(way => @has_use_left(way.donor))
  best = left.min_by(way => @rank(at, way)) else return
  @lend(at, best)
}

fn Model.rank(self, at: Size, way: Filled) -> (Size, F64, Int, u64) {
  (way.level, way.distance, @fills(way.donor), @case.lot(at, way.donor))
}

fn Model.take_turn(edit self, at: Size, level: Size) {
  for donor in @case.group(at, @case.groupings[level]) {
    distance = @case.distance(@case.records[at], @case.records[donor].filter_map(value => value))
    if distance is some(measured) and measured.is_nan() and @has_use_left(donor) {
      fail Problem.nan_distance(at, donor)
    }
  }

  if @ways[at].any(way => way.level == level and @has_use_left(way.donor)) { @take_best(at) }
}

// The record's best way whose donor fills one of the movable records, and the first such record.
fn Model.takeover(self, at: Size, movable: [Bool]) -> (Filled, Size)? {
  for way in @ways[at] {
    for loan in @loans {
      if loan.way.donor != way.donor or @case.is_chosen(loan.record) { continue }
      if movable[loan.record] { return (way, loan.record) }
    }
  }

  none
}

// Unlike `fill`, this works back from the uses that are left, and starts afresh for each record.
fn Model.follow_chain(edit self, stranded: Size) {
  // Layer n says which records can get a donor by displacing no more than n others.
  var layers = List<List<Bool>>()
  var movable = @ways.map(ways => ways.any(way => @has_use_left(way.donor)))
  while not movable[stranded] {
    wider = List.filled_by(movable.size, at => movable[at] or @takeover(at, movable) is not none)
    if wider == movable { return }
    layers.push(replace(edit movable, wider))
  }

  var mover = stranded
  for layer in layers.reversed() {
    (way, displaced) = @takeover(mover, layer) else panic("each layer leads to the one before")
    @lend(mover, way)
    mover = displaced
  }

  @take_best(mover)
  @longest_chain = max(@longest_chain, layers.size)
}

fn Model.run(case: Case) -> Model {
  size = case.records.size
  ways = List.filled_by(size, at => case.ways(at))
  var model = Model { case, ways }
  for at, chosen in chosen_ways(case) {
    if chosen is some(way) { model.lend(at, way) }
  }

  for level in 0..case.groupings.size {
    for at in 0..size {
      if model.is_unfilled(at) { model.take_turn(at, level) }
    }
  }

  for at in 0..size {
    if model.is_unfilled(at) { model.follow_chain(at) }
  }

  model
}

fn Model.outcome(self, at: Size) -> Outcome {
  record = @case.records[at]
  if not record.has(none) { return :complete(record.filter_map(value => value)) }
  if @loans.first_where(loan => loan.record == at) is some(loan) { return :filled(loan.way) }
  var reason = Reason.no_donors
  if @case.groupings.any(fields => @case.group(at, fields).size > 0) { reason = :all_rejected }
  if @ways[at].size > 0 { reason = :used_up }
  :unfilled(Unfilled { values: record, reason })
}

fn Case.modeled(self) -> List<Outcome> {
  model = Model.run(self)
  List.filled_by(@records.size, at => model.outcome(at))
}

test "sharing agrees with the model" (seed: u64) {
  for case in [random_case(seed), scarce_case(seed)] { expect case.shared_out() == case.modeled() }
}

test "sharing agrees with the model when some distances are NaN, infinite or -0" (seed: u64) {
  for case in [odd_case(seed), Case { ..scarce_case(seed), has_odd_distances: true }] {
    expect ending_of(() => case.shared_out()) == ending_of(() => case.modeled())
  }
}

test "the scarce cases have chains of one to four moves" {
  longest = List.filled_by(60, seed => Model.run(scarce_case(u64(seed))).longest_chain)
  for moves in 1..=4 { expect longest.has(moves) }
}

test "sharing agrees with the model when chains run through crossing groups" (seed: u64) {
  case = crossing_case(seed)
  expect case.shared_out() == case.modeled()
}

test "most of the crossing cases have a chain of five moves or more" {
  longest = List.filled_by(10, seed => Model.run(crossing_case(u64(seed))).longest_chain)
  expect longest.count(moves => moves >= 5) > 5
}

test "sharing agrees with the model when some donors are chosen" (seed: u64) {
  for case in [with_choices(random_case(seed)), with_choices(scarce_case(seed))] {
    expect case.shared_out() == case.modeled()
  }
}

test "sharing agrees with the model when some choices can't be followed" (seed: u64) {
  case = careless_case(seed)
  expect ending_of(() => case.shared_out()) == ending_of(() => case.modeled())
}

test "the scarce cases still have chains when several donors are chosen" {
  cases = List.filled_by(60, seed => with_choices(scarce_case(u64(seed))))
  expect cases.count(case => case.choices.size >= 3 and Model.run(case).longest_chain > 0) >= 5
}

// Tries every way of giving out the donors to the records that remain.
fn Case.most_filled(self, remaining: [List<Filled>], used: [Size]) -> Int {
  ways = remaining.first() else return 0
  var most = @most_filled(remaining[1..], used)
  for way in ways {
    if not @allows(way.donor, used.count(donor => donor == way.donor) + 1) { continue }
    most = max(most, 1 + @most_filled(remaining[1..], used + [way.donor]))
  }

  most
}

fn small_case(seed: u64) -> Case {
  var case = Case { ..scarce_case(seed), scarcity: 1 }
  case.records.truncate(12)
  if edit case.limit is :per_record(limits) { limits.truncate(12) }
  case
}

test "no other way of giving out the donors fills more records" (seed: u64) {
  case = small_case(seed)
  ways = List.filled_by(case.records.size, at => case.ways(at))
  expect case.shared_out().count(outcome => outcome is :filled(_)) == case.most_filled(ways, [])
}

test "no other way that follows the choices fills more records" (seed: u64) {
  case = with_choices(small_case(seed))
  ways =
    List.filled_by(case.records.size, at => if case.is_chosen(at) { [] } else { case.ways(at) })
  most = case.choices.size + case.most_filled(ways, case.choices.map(choice => choice.donor))
  expect case.shared_out().count(outcome => outcome is :filled(_)) == most
}
